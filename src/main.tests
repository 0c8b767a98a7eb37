// A duel against the computer, from start to end. The other rules each have a file in end_to_end/.
import server/scenarios
import ./end_to_end/driver { blind_keys, lines_starting, play, wingovers, with_game }
import ./referee

test "a duel is six passes of four turns, and then a verdict" with scenarios {
  with_game(() => {
    output = play("--seed 1", wingovers)
    expect lines_starting(output, "== Pass").size == 24
    expect lines_starting(output, "== Pass 6 of 6, turn 4 of 4").size == 1
    expect lines_starting(output, "The rival wins, ").size == 1
  })
}

test "a referee that only reads the screen agrees with every turn" with scenarios {
  seed = each(1..=16)
  rival = if seed <= 2 { "ace" } else { "rookie" }
  with_game(() => {
    referee.expect_fair_duel(play("--seed {seed} --rival {rival}", blind_keys(seed).join("\n")))
  })
}

test "the board tells of the rain under a plane, which a photograph can be against" with scenarios {
  with_game(() => {
    output = play("--seed 138", "s\ns\n")
    expect lines_starting(output, "CLICK!").last()?.contains("against the rain at D8") == true
    expect lines_starting(output, "Rival D8 ").map(line => line.ends_with("   in rain")) == [true]
  })
}

test "a pilot is in rain by where the showers have drifted to" with scenarios {
  with_game(() => {
    wet = lines_starting(play("--seed 1", "c\n"), "You   ")[1]
    expect wet.starts_with("You   L7 ") and wet.ends_with("   in rain")
    dry = lines_starting(play("--seed 4", "w\n"), "You   ")[1]
    expect dry.starts_with("You   M8 ") and dry.cut_last(' ').0.ends_with("   score")
  })
}

test "a mistake doesn't cost a turn or change the rival's mind" with scenarios {
  with_game(() => {
    clumsy = play("--seed 1", concat(["barrel roll\n\n", [0xff, '\n'], "o\n", wingovers]))
    expect lines_starting(clumsy, "That isn't a maneuver.").size == 3
    expect lines_starting(clumsy, "You can't")
      == ["You can't fly \"half loop\" now: you're too slow."]
    steady = play("--seed 1", wingovers)
    for prefix in ["You: ", "Rival: ", "The rival wins"] {
      expect lines_starting(clumsy, prefix) == lines_starting(steady, prefix)
    }
  })
}

test "looking and asking for help don't cost a turn or change the rival's mind" with scenarios {
  with_game(() => {
    curious = play("--seed 1", "help\nlook w\nlook\n" + wingovers)
    expect curious.contains("  o   half loop      at speed 3\n")
    expect lines_starting(curious, "== If you fly").size == 1
    expect lines_starting(curious, "== Pass 1 of 6, turn 1").size == 2
    expect lines_starting(curious, "Rival: ")
      == lines_starting(play("--seed 1", wingovers), "Rival: ")
    expect curious.lines().all(line => line.char_count() <= 80)
  })
}

test "quitting, or the end of the input, ends the duel with no winner" with scenarios {
  input = each("w\nquit\nw\n", "w\nq\n", "w")
  with_game(() => {
    output = play("--seed 1", input)
    expect lines_starting(output, "You: ").size == 1
    expect output.contains("You land early.") and not output.contains("wins")
  })
}
