// Nothing that's picked or printed depends on a pick that's waiting for the other.
import server/scenarios
import ./driver { lines_starting, maneuvers_of, play, with_game }

test "the rival's maneuver doesn't depend on the player's" with scenarios {
  arguments = "--seed {each(1..=3)} --rival {each("rookie", "ace")}"
  with_game(() => {
    expected = lines_starting(play(arguments, "w\n"), "Rival: ")
    expect expected.size == 1
    for key in ["s", "hl", "hr", "c"] {
      expect lines_starting(play(arguments, "{key}\n"), "Rival: ") == expected
    }
  })
}

test "the rival's maneuver isn't shown before the player has picked" with scenarios {
  with_game(() => { expect not play("--seed 1", "").contains("Rival: ") })
}

test "nothing that the player can see depends on the rival's pick" with scenarios {
  with_game(() => {
    var picks_differ = false
    for seed in 1..=6 {
      commands = ["rookie", "ace"].map(rival => "--seed {seed} --rival {rival}")
      seen = commands.map(
        arguments => play(arguments, "look w\nlook\nhelp\nloop\n" + "hint\n".repeat(5))
      )
      expect seen[0] == seen[1]

      picks = commands.map(arguments => lines_starting(play(arguments, "w\n"), "Rival: "))
      if picks[0] != picks[1] { picks_differ = true }
    }

    expect picks_differ
  })
}

test "nothing depends on the first pick until the second, even if that never comes" with scenarios {
  // Ann picks first in the first pass, and Bob in the second.
  earlier = "w\n".repeat(each(0, 8))
  ending = each("", "quit\nw\n")
  with_game(() => {
    seen = ["w", "hl", "cr", "dive left"].map(
      pick => play(
        "--seed 3 --pilots Ann,Bob",
        "{earlier}{pick}\nlook w\nlook\nhelp\nhint\nhint\no\nzz\n{ending}",
      )
    )
    expect seen.all(output => output == seen[0])
    expect maneuvers_of("Ann", seen[0]).size == earlier.count("\n") / 2
    expect seen[0].contains("You land early.")
  })
}

test "on the duel's last turn too, no hint or pick depends on a pick that's waiting"
    with scenarios {
  seed = each(1..=4)
  with_game(() => {
    seen = ["w", "l", "r", "s", "hl", "hr"].filter_map(pick => {
      output =
        play("--seed {seed} --pilots Ann,Bob", "w\n".repeat(46) + "{pick}\n" + "hint\n".repeat(20))
      if output.contains("You can't") { none } else { output }
    })

    expect seen.size >= 2 and seen.all(output => output == seen[0])

    picks = ["w", "l", "r", "s", "hl", "hr"].map(
      pick => maneuvers_of("Rival", play("--seed {seed}", "w\n".repeat(23) + "{pick}\nw\n"))
    )
    expect picks.all(flown => flown.size == 24 and flown == picks[0])
  })
}
