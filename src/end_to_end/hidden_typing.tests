// At a terminal, two pilots' typing isn't shown, and the editing and signal keys still work. The
// simulated terminal never shows typing, so test/terminal.py tries a real one.
import server/scenarios { HostProcess, becomes_true }
import ./driver { answer, maneuvers_of, start_at_terminal, with_game }

fn start_at_bobs_prompt(at_wait: Str, pick: Str) -> HostProcess {
  game = start_at_terminal("--seed 3 --pilots Ann,Bob", 24)
  expect answer(game, at_wait).ends_with("\nAnn, your maneuver? (or: look KEY, help, quit)\n")
  expect answer(game, pick).ends_with("\nBob, your maneuver? (or: look KEY, help, quit)\n")
  game
}

test "at a terminal, the screen doesn't depend on what Ann types at a wait or picks"
    with scenarios {
  with_game(() => {
    expect start_at_bobs_prompt("hl", "w").terminal_output()
      == start_at_bobs_prompt("cr", "dive left").terminal_output()
  })
}

test "hidden typing can be corrected, and the corrections aren't shown" with scenarios {
  typed = each(
    "hr\u{7f}l",
    "hr\u{8}l",
    "\u{7f}\u{7f}hl",
    "hé☼\u{7f}\u{7f}l",
    "dive left\u{15}hl",
    "hard right \u{17}left",
    "hard\tr\u{17}left",
    "dive\u{17}\u{17}hl",
    "h\u{4}l\u{4}",
  )
  with_game(() => {
    game = start_at_bobs_prompt("", typed)
    expect game.terminal_output() == start_at_bobs_prompt("", "w").terminal_output()
    game.type_text("cr\r")
    expect becomes_true(1s, () => game.terminal_output().contains("Bob: climb right"))
    expect maneuvers_of("Ann", game.terminal_output()) == ["hard left"]
  })
}

test "Ctrl-W after a Tab leaves a look as a look" with scenarios {
  with_game(() => {
    game = start_at_terminal("--seed 3 --pilots Ann,Bob", 24)
    _ = answer(game, "")
    shown = answer(game, "look\thl\u{17}w")
    expect shown.starts_with("\n== If you fly \"wingover\" ==\n")
    expect shown.ends_with("\nAnn, your maneuver? (or: look KEY, help, quit)\n")
  })
}

test "if Bob leaves by quit or Ctrl-D, Ann's pick isn't flown or shown" with scenarios {
  keys = each("quit\r", "\u{4}", "w\u{7f}\u{4}", "w\u{4}\u{4}")
  with_game(() => {
    game = start_at_bobs_prompt("", "w")
    seen = game.terminal_output()
    game.type_text(keys)
    expect game.wait_for_exit(1s) == 0
    ending = "\nThe album is empty.\n\nYou land early.\nTo fly these skies again, add --seed 3\n"
    expect game.terminal_output() == seen + ending.replace("\n", "\r\n")
  })
}

test "Ctrl-C stops two pilots' game at once, and prints nothing" with scenarios {
  keys = each("\u{3}", "hard\u{3}")
  is_at_wait = each(true, false)
  with_game(() => {
    game = if is_at_wait {
      start_at_terminal("--pilots Ann,Bob", 24)
    } else {
      start_at_bobs_prompt("", "w")
    }

    seen = game.terminal_output()
    game.type_text(keys)
    expect game.wait_for_exit(1s) == 130
    expect game.terminal_output() == seen
  })
}
