// A duel against the computer, from start to end. The other rules each have a file in end_to_end/.
import server/scenarios { run_command }
import ./end_to_end/driver {
  answer, blind_keys, hint_start, hints_in, lines_starting, play, start_at_terminal, wingovers,
  with_game,
}
import ./referee

test "a duel is six passes of four turns, and then a verdict" with scenarios {
  with_game(() => {
    output = play("--seed 1", wingovers)
    expect lines_starting(output, "== Pass").size == 24
    expect lines_starting(output, "== Pass 6 of 6, turn 4 of 4").size == 1
    expect lines_starting(output, "The rival wins, ").size == 1
  })
}

test "a referee that only reads the screen agrees with every turn" with scenarios {
  seed = each(1..=16)
  rival = if seed <= 2 { "ace" } else { "rookie" }
  with_game(() => {
    referee.expect_fair_duel(play("--seed {seed} --rival {rival}", blind_keys(seed).join("\n")))
  })
}

test "the board tells of the rain under a plane, which a photograph can be against" with scenarios {
  with_game(() => {
    output = play("--seed 138", "s\ns\n")
    expect lines_starting(output, "CLICK!").last()?.contains("against the rain at D8") == true
    expect lines_starting(output, "Rival D8 ").map(line => line.ends_with("   in rain")) == [true]
  })
}

test "a pilot is in rain by where the showers have drifted to" with scenarios {
  with_game(() => {
    wet = lines_starting(play("--seed 1", "c\n"), "You   ")[1]
    expect wet.starts_with("You   L7 ") and wet.ends_with("   in rain")
    dry = lines_starting(play("--seed 4", "w\n"), "You   ")[1]
    expect dry.starts_with("You   M8 ") and dry.cut_last(' ').0.ends_with("   score")
  })
}

test "the rival is the rookie, unless the ace is asked for" with scenarios {
  with_game(() => {
    input = "w\n".repeat(4)
    rookie = play("--seed 1 --rival rookie", input)
    expect play("--seed 1", input) == rookie
    expect play("--seed 1 --rival ace", input) != rookie
  })
}

test "a mistake doesn't cost a turn or change the rival's mind" with scenarios {
  with_game(() => {
    clumsy = play("--seed 1", concat(["barrel roll\n\n", [0xff, '\n'], "o\n", wingovers]))
    expect lines_starting(clumsy, "That isn't a maneuver.").size == 3
    expect lines_starting(clumsy, "You can't")
      == ["You can't fly \"half loop\" now: you're too slow."]
    steady = play("--seed 1", wingovers)
    for prefix in ["You: ", "Rival: ", "The rival wins"] {
      expect lines_starting(clumsy, prefix) == lines_starting(steady, prefix)
    }
  })
}

test "looking and asking for help don't cost a turn or change the rival's mind" with scenarios {
  with_game(() => {
    curious = play("--seed 1", "help\nlook w\nlook\n" + wingovers)
    expect curious.contains("  o   half loop      at speed 3\n")
    expect lines_starting(curious, "== If you fly").size == 1
    expect lines_starting(curious, "== Pass 1 of 6, turn 1").size == 2
    expect lines_starting(curious, "Rival: ")
      == lines_starting(play("--seed 1", wingovers), "Rival: ")
    expect curious.lines().all(line => line.char_count() <= 80)
  })
}

test "quitting, or the end of the input, ends the duel with no winner" with scenarios {
  input = each("w\nquit\nw\n", "w\nq\n", "w")
  with_game(() => {
    output = play("--seed 1", input)
    expect lines_starting(output, "You: ").size == 1
    expect output.contains("You land early.") and not output.contains("wins")
  })
}

test "the seed that's printed repeats the duel" with scenarios {
  with_game(() => {
    first = play("", "w\nw\n")
    (_, some(seed)) = first.cut_text("--seed ") else panic("the seed is printed")
    expect play("--seed {seed.trim()}", "w\nw\n") == first
  })
}

test "a bad option gets just an error that names it" with scenarios {
  (option, value) = each(("--rival", "baron"), ("--seed", "-1"), ("--seed", "x"))
  with_game(() => {
    run = run_command("{option} {value}")
    expect run.exit_code == 2 and run.stdout == "" and run.stderr.contains(option)
  })
}

test "bad names, or any --rival with them, get just an error that names --pilots" with scenarios {
  arguments = each(
    "--pilots Ann,ann",
    "--pilots Ann,Bob --rival rookie",
    "--rival=ace --pilots=Ann,Bob",
    "--rival baron --pilots Ann,Bob",
    "--pilots Ann,Bob --rival",
    "--pilots",
    "--pilots=",
    "--pilots Ann",
    "--pilots Ann,Bob,Cy",
    "--pilots Ann Bob",
    "--pilots Ann, Bob",
    "--pilots Ann,Bob Cy",
  )
  with_game(() => {
    run = run_command(arguments)
    expect run.exit_code == 2 and run.stdout == ""
    expect run.stderr.contains("--pilots") and run.stderr.lines().size == 1
  })
}

test "--help is printed exactly" with scenarios {
  with_game(() => {
    expect play("--help", "") == """
      usage: rainbow [options]
      A flying duel in which you photograph your rival inside your own rainbow.
        --rival NAME  the computer's skill (one of rookie, ace) (rookie by default)
        --pilots A,B  two people share the keyboard, as in --pilots Ann,Bob
        --seed N      fly the same skies again
        -h, --help

      """
  })
}

test "every line of --help fits in 80 columns" with scenarios {
  with_game(() => {
    for line in play("--help", "").lines() { expect line.char_count() <= 80 }
  })
}

test "each hint is a fresh draw, and a second run prints the same" with scenarios {
  with_game(() => {
    input = "hint\n".repeat(60) + "quit\n"
    output = play("--seed 8", input)
    counts = ["\"full throttle\" (f).", "\"left\" (l).", "\"climb left\" (cl)."].map(
      named => hints_in(output).count(line => line == hint_start + named)
    )
    expect counts.all(count => count >= 3) and counts.sum() == 60 and hints_in(output).size == 60
    expect play("--seed 8", input) == output
  })
}

test "hint at a wait only goes on" with scenarios {
  with_game(() => {
    shown = answer(start_at_terminal("--seed 228", 24), "hint")
    expect shown.starts_with("\n== Pass 1 of 6, turn 1 of 4") and hints_in(shown).is_empty()
    expect shown == answer(start_at_terminal("--seed 228", 24), "")
  })
}

test "a look, help, a mistake or a wait doesn't change the hints" with scenarios {
  with_game(() => {
    expected = hints_in(play("--seed 8", "hint\n".repeat(8)))
    expect hints_in(play("--seed 8", "look w\nhelp\nhint w\nhint\n".repeat(8))) == expected

    game = start_at_terminal("--seed 8", 24)
    _ = answer(game, "hint")
    expect List.filled_by(8, _ => answer(game, "hint")).flat_map(hints_in) == expected
  })
}

// Leaves out each hint, and the prompt that follows it.
fn without_hints(output: Str) -> Text {
  var kept = "", follows_hint = false
  for line in output.lines() {
    is_hint = line.starts_with(hint_start)
    if not is_hint and not follows_hint { kept.add("{line}\n") }
    follows_hint = is_hint
  }

  kept
}

test "hints change nothing else in a whole duel, and each is on the asker's menu" with scenarios {
  rivals = each("--rival rookie", "--rival ace", "--pilots Ann,Bob")
  seed = each(1..=2)
  keys = blind_keys(seed).map(key => "{key}\n")
  with_game(() => {
    output = play("--seed {seed} {rivals}", keys.map(key => "hint\n{key}").join(""))
    expect without_hints(output) == play("--seed {seed} {rivals}", keys.join(""))
    expect not output.contains("You land early.")

    for board in output.split_text("\n== Pass ").list()[1..] {
      expect hints_in(board).size >= 1
      for hint in hints_in(board) {
        [_, title, key] = hint.split('"').list() else panic("a hint has a name in quotes")
        expect board.contains(
          " " + key.trim_prefix(" (").trim_suffix(").").pad_end(4) + title.pad_end(14)
        )
      }
    }
  })
}

// With seed 604, the last turn starts at 8 all.
test "the rookie takes a sure win on the duel's last turn" with scenarios {
  (seed, verdict) = each((604, "The rival wins, 10 to 8."), (5800, "The rival wins, 13 to 11."))
  with_game(() => {
    expect lines_starting(play("--seed {seed}", wingovers), "The rival wins") == [verdict]
  })
}

// Ann leads 24 to 22 with seed 12, and has one sure win. Bob trails 18 to 20 with seed 16, and can
// only hope for a draw.
test "on the duel's last turn, hints play for the asker's result" with scenarios {
  (seed, picks, best) = each((12, 47, "\"dive left\" (dl)."), (16, 46, "\"wingover\" (w)."))
  with_game(() => {
    output = play("--seed {seed} --pilots Ann,Bob", "w\n".repeat(picks) + "hint\n".repeat(50))
    expect hints_in(output) == List.filled(50, hint_start + best)
  })
}
