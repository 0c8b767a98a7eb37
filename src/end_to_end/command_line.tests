// What each option does, and how a bad one is refused.
import server/scenarios { run_command }
import ./driver { play, with_game }

test "the rival is the rookie, unless the ace is asked for" with scenarios {
  with_game(() => {
    input = "w\n".repeat(4)
    rookie = play("--seed 1 --rival rookie", input)
    expect play("--seed 1", input) == rookie
    expect play("--seed 1 --rival ace", input) != rookie
  })
}

test "the seed that's printed repeats the duel" with scenarios {
  with_game(() => {
    first = play("", "w\nw\n")
    (_, some(seed)) = first.cut_text("--seed ") else panic("the seed is printed")
    expect play("--seed {seed.trim()}", "w\nw\n") == first
  })
}

test "a bad option gets just an error that names it" with scenarios {
  (option, value) = each(("--rival", "baron"), ("--seed", "-1"), ("--seed", "x"))
  with_game(() => {
    run = run_command("{option} {value}")
    expect run.exit_code == 2 and run.stdout == "" and run.stderr.contains(option)
  })
}

test "bad names, or any --rival with them, get just an error that names --pilots" with scenarios {
  arguments = each(
    "--pilots Ann,ann",
    "--pilots Ann,Bob --rival rookie",
    "--rival=ace --pilots=Ann,Bob",
    "--rival baron --pilots Ann,Bob",
    "--pilots Ann,Bob --rival",
    "--pilots",
    "--pilots=",
    "--pilots Ann",
    "--pilots Ann,Bob,Cy",
    "--pilots Ann Bob",
    "--pilots Ann, Bob",
    "--pilots Ann,Bob Cy",
  )
  with_game(() => {
    run = run_command(arguments)
    expect run.exit_code == 2 and run.stdout == ""
    expect run.stderr.contains("--pilots") and run.stderr.lines().size == 1
  })
}

test "--help is printed exactly" with scenarios {
  with_game(() => {
    expect play("--help", "") == """
      usage: rainbow [options]
      A flying duel in which you photograph your rival inside your own rainbow.
        --rival NAME  the computer's skill (one of rookie, ace) (rookie by default)
        --pilots A,B  two people share the keyboard, as in --pilots Ann,Bob
        --seed N      fly the same skies again
        -h, --help

      """
  })
}

test "every line of --help fits in 80 columns" with scenarios {
  with_game(() => {
    for line in play("--help", "").lines() { expect line.char_count() <= 80 }
  })
}
