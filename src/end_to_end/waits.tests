// At a terminal, every line can be read before it scrolls off, with no needless wait.
import random
import server/scenarios { HostProcess, becomes_true, start_command }
import ../flight { Maneuver }
import ../pages { Page, wait_line }
import ./driver {
  against_wingovers, answer, expect_prompt, fly_wingovers, leave, lines_starting, play,
  start_at_terminal, tall, wingovers, with_game,
}

test "at a terminal, it waits after the briefing and after a photograph" with scenarios {
  with_game(() => {
    game = start_command("--seed 3", has_terminal: true)
    expect_prompt(game, "(Press Enter.)")
    game.type_text("\n")
    expect_prompt(game, "help, quit)")
    game.type_text("w\n")
    expect_prompt(game, "(Press Enter.)")
    expect game.terminal_output().contains("CLICK!")
    game.type_text("Quit\n")
    expect game.wait_for_exit(1s) == 0
  })
}

test "at a terminal, it waits before each pass, and a key typed there isn't flown" with scenarios {
  with_game(() => {
    piped = play("--seed 1", wingovers)
    game = start_at_terminal("--seed 1", tall)
    var has_new_photo = false
    for turn in 0..24 {
      if turn % 4 == 0 or has_new_photo {
        expect_prompt(game, "(Press Enter.)")
        game.type_text("s\n")
      }

      expect_prompt(game, "help, quit)")
      photos = game.terminal_output().count("CLICK!")
      game.type_text("w\n")
      expect becomes_true(
        1s,
        () => lines_starting(game.terminal_output(), "You: ").size == turn + 1,
      )
      has_new_photo = game.terminal_output().count("CLICK!") > photos
    }

    if has_new_photo { game.type_text("s\n") }
    expect game.wait_for_exit(1s) == 0
    for prefix in ["You: ", "Rival: "] {
      expect lines_starting(game.terminal_output(), prefix) == lines_starting(piped, prefix)
    }
  })
}

test "at a terminal, the last turn's photograph waits for Enter too" with scenarios {
  with_game(() => {
    game = start_at_terminal("--seed 1", tall)
    fly_wingovers(game)
    expect game.terminal_output().split_text("\n== Pass ").last()?.contains("CLICK!") == true
    expect not game.terminal_output().contains("The album")

    // The duel has been flown, so it's too late to land early.
    game.type_text(each("\n", "quit\n"))
    expect game.wait_for_exit(1s) == 0
    expect lines_starting(game.terminal_output(), "The rival wins, ").size == 1
  })
}

test "at a tall terminal, it waits just for a photograph or a briefing" with scenarios {
  with_game(() => {
    var endings = Set<Bool>()
    for seed in [1, 2, 3, 4, 5, 6, 7, 8, 44, 69] {
      game = start_at_terminal("--seed {seed}", tall)
      fly_wingovers(game)
      endings.add(game.terminal_output().contains("The album"))
      if not game.terminal_output().contains("The album") { game.type_text("\n") }
      expect game.wait_for_exit(1s) == 0

      // Whatever is to be read is still on a screen of 24 lines when the game stops for it.
      var has_news = false, lines_since = 0
      for line in game.terminal_output().lines() {
        if ["CLICK!", "A new sky", "The same sky"].any(start => line.starts_with(start)) {
          has_news = true
        }

        if has_news {
          lines_since += 1
          expect lines_since < 24 and not line.starts_with("==")
        }

        if line == "(Press Enter.)" {
          expect has_news
          (has_news, lines_since) = (false, 0)
        }
      }

      expect not has_news
    }

    // Some duels end with a photograph, and some don't.
    expect endings.size == 2
  })
}

// With this seed, the first two turns have a photograph and the third has none.
fn start_third_turn(rows: Int) -> HostProcess {
  game = start_at_terminal("--seed 1", rows)
  for line in ["", "w", "", "w", ""] { _ = answer(game, line) }
  game
}

const third_report = """

  You: wingover, to L9 at altitude 3.
  Rival: climb left, to E14 at altitude 4.
  No photograph. Neither of you was in the other's ring.

  """

test "a report that the board would push off the screen waits for Enter" with scenarios {
  rows = each(24, 27)
  with_game(() => {
    game = start_third_turn(rows)
    expect answer(game, "w") == third_report + wait_line

    board = answer(game, "hl")
    expect board.starts_with("\n== Pass 1 of 6, turn 4 of 4") and board.contains("\nYou   L9 ")
    expect board.ends_with("help, quit)\n")
  })
}

test "a report that fits above the board doesn't wait" with scenarios {
  with_game(() => {
    shown = answer(start_third_turn(28), "w")
    expect shown.starts_with("{third_report}\n== Pass 1") and shown.ends_with("help, quit)\n")
  })
}

test "help waits between two paragraphs if it doesn't fit, and costs no turn" with scenarios {
  with_game(() => {
    whole = answer(start_third_turn(tall), "help")
    expect not whole.contains(wait_line) and whole.ends_with("help, quit)\n")

    (top, some(rest)) = whole.cut_text("\nYou turn first") else panic("the help has that paragraph")
    game = start_third_turn(24)
    expect answer(game, "help") == top + wait_line
    expect answer(game, "hl") == "\nYou turn first{rest}"
    expect answer(game, "w").starts_with(third_report)
  })
}

// The album and what follows it, as a pipe gets them.
fn piped_ending(input: Str) -> Text {
  output = play("--seed 1", input)
  "{output[output.find_bytes("\n== The album") else panic("there's an album")..]}"
}

test "quit or the end of the input leaves at a wait in a report or the help" with scenarios {
  line = each("w", "help")
  by_quitting = each(true, false)
  with_game(() => {
    game = start_third_turn(24)
    expect answer(game, line).ends_with(wait_line)
    expect leave(game, by_quitting) == piped_ending("w\nw\n{line}\n")
  })
}

test "a long album waits once, and quit or the end of the input prints the rest" with scenarios {
  how = each("", "quit", "end")
  with_game(() => {
    game = start_at_terminal("--seed 1", 24)
    fly_wingovers(game)
    top = answer(game, "")
    rest = if how == "" { answer(game, "") } else { leave(game, how == "quit") }
    expect game.wait_for_exit(1s) == 0
    expect top.ends_with(wait_line) and rest.starts_with("Rival +2  evening")
    expect top.trim_suffix(wait_line) + rest == piped_ending(wingovers)
    expect rest.ends_with("The rival wins, 23 to 4.\nTo fly these skies again, add --seed 1\n")
  })
}

test "quit or the end of the input at the last photograph ends the waits" with scenarios {
  by_quitting = each(true, false)
  with_game(() => {
    game = start_at_terminal("--seed 1", 24)
    fly_wingovers(game)
    expect leave(game, by_quitting) == piped_ending(wingovers)
  })
}

test "a long album still waits after quit, but not once the input has ended" with scenarios {
  with_game(() => {
    ending = piped_ending("w\n".repeat(23))
    game = start_at_terminal("--seed 1", 24)
    fly_wingovers(game, 23)
    top = answer(game, "quit")
    expect top.ends_with(wait_line)
    expect top.trim_suffix(wait_line) + leave(game, true) == ending

    closed = start_at_terminal("--seed 1", 24)
    fly_wingovers(closed, 23)
    expect leave(closed, false) == ending
  })
}

// Types `lines` whenever a maneuver is asked for, and anything but quit at the waits. The terminal
// takes each of the heights in turn. The text has to be readable, and the same as through a pipe.
fn expect_readable_duel(arguments: Str, lines: [Text], heights: [Int]) {
  game = start_at_terminal(arguments, heights[0])
  var seen: List<Page> = [
    Page { text: game.terminal_output().replace("\r\n", "\n"), rows: heights[0] },
  ]
  var typed = 0
  while game.exit_code() is none {
    rows = heights[seen.size % heights.size]
    game.resize(80, rows)
    is_waiting = seen[seen.size - 1].text.ends_with(wait_line)
    line = if is_waiting { ["", "w", "help"][seen.size % 3] } else { lines[typed][..] }
    if not is_waiting { typed += 1 }
    seen.push(Page { text: answer(game, line), rows })
  }

  expect game.exit_code() == 0
  pages.expect_readable(seen)
  expect seen.map(page => page.text.replace(wait_line, "")).join("")
    == play(arguments, lines.join("\n"))
}

test "every line can be read at a terminal of any height, with no needless wait" with scenarios {
  // Some of these just fit the report and the board, the album and the verdict, or the help.
  rows = each(23..=36)
  lines: List<Text> = ["help", "look w", "look", "loop"] + List.filled(24, "w")
  with_game(() => expect_readable_duel("--seed 1", lines, [rows]))
}

test "two pilots can read every line of a whole duel, with no needless wait" with scenarios {
  names = each("Ann,Bob", "Alexandria,Maximilian")
  rows = each(24, 25, 28, tall)
  lines: List<Text> = ["help", "look w", "loop"] + against_wingovers("w ".repeat(24))
  with_game(() => expect_readable_duel("--seed 3 --pilots {names}", lines, [rows]))
}

test "every line can be read, whatever is typed and however the height changes" with scenarios {
  (flying, people) = each(("", 1), ("--pilots Alexandria,Maximilian", 2))
  seed = each(1..=16 / people)
  var rng = random.new(seed)
  heights = List.filled_by(7, _ => [0, 10, 24, 24, 25, 27, 28, 31, 60][rng.below(9)])
  choices: List<Text> =
    Maneuver.all.map(maneuver => "{maneuver.key}") + ["help", "hint", "look", "look w", "loop", ""]

  // Half of the duels are left early.
  count = if seed % 2 == 0 { 300 * people } else { rng.below(45 * people) }
  lines = List.filled_by(count, _ => choices[rng.below(choices.size)]) + ["quit"]
  with_game(() => expect_readable_duel("--seed {seed} {flying}", lines, heights))
}
