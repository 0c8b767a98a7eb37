// Each hint is a fresh draw of a maneuver that the asker can fly, and changes nothing else.
import server/scenarios
import ./driver { answer, blind_keys, hint_start, hints_in, play, start_at_terminal, with_game }

test "each hint is a fresh draw, and a second run prints the same" with scenarios {
  with_game(() => {
    input = "hint\n".repeat(60) + "quit\n"
    output = play("--seed 8", input)
    counts = ["\"full throttle\" (f).", "\"left\" (l).", "\"climb left\" (cl)."].map(
      named => hints_in(output).count(line => line == hint_start + named)
    )
    expect counts.all(count => count >= 3) and counts.sum() == 60 and hints_in(output).size == 60
    expect play("--seed 8", input) == output
  })
}

test "hint at a wait only goes on" with scenarios {
  with_game(() => {
    shown = answer(start_at_terminal("--seed 228", 24), "hint")
    expect shown.starts_with("\n== Pass 1 of 6, turn 1 of 4") and hints_in(shown).is_empty()
    expect shown == answer(start_at_terminal("--seed 228", 24), "")
  })
}

test "a look, help, a mistake or a wait doesn't change the hints" with scenarios {
  with_game(() => {
    expected = hints_in(play("--seed 8", "hint\n".repeat(8)))
    expect hints_in(play("--seed 8", "look w\nhelp\nhint w\nhint\n".repeat(8))) == expected

    game = start_at_terminal("--seed 8", 24)
    _ = answer(game, "hint")
    expect List.filled_by(8, _ => answer(game, "hint")).flat_map(hints_in) == expected
  })
}

// Leaves out each hint, and the prompt that follows it.
fn without_hints(output: Str) -> Text {
  var kept = "", follows_hint = false
  for line in output.lines() {
    is_hint = line.starts_with(hint_start)
    if not is_hint and not follows_hint { kept.add("{line}\n") }
    follows_hint = is_hint
  }

  kept
}

test "hints change nothing else in a whole duel, and each is on the asker's menu" with scenarios {
  rivals = each("--rival rookie", "--rival ace", "--pilots Ann,Bob")
  seed = each(1..=2)
  keys = blind_keys(seed).map(key => "{key}\n")
  with_game(() => {
    output = play("--seed {seed} {rivals}", keys.map(key => "hint\n{key}").join(""))
    expect without_hints(output) == play("--seed {seed} {rivals}", keys.join(""))
    expect not output.contains("You land early.")

    for board in output.split_text("\n== Pass ").list()[1..] {
      expect hints_in(board).size >= 1
      for hint in hints_in(board) {
        [_, title, key] = hint.split('"').list() else panic("a hint has a name in quotes")
        expect board.contains(
          " " + key.trim_prefix(" (").trim_suffix(").").pad_end(4) + title.pad_end(14)
        )
      }
    }
  })
}
