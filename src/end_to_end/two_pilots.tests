// Two pilots fly by the same rules as I and the computer do, each from their own seat.
import server/scenarios
import ./driver {
  against_wingovers, blind_keys, in_picking_order, lines_starting, maneuvers_of, play, with_game,
}

const winning_replies = "dl cl cl w hl w w w dr r w d s hr hr w dr o dl cl cr hr w w"

test "two pilots fly a whole duel, to a win or a draw" with scenarios {
  (by_bob, verdict) =
    each(("{winning_replies}", "Bob wins, 23 to 5!"), ("w ".repeat(24), "It's a draw, 24 all."))
  with_game(() => {
    output = play("--seed 1 --pilots Ann,Bob", against_wingovers(by_bob).join("\n"))
    expect output.ends_with("\n\n{verdict}\nTo fly these skies again, add --seed 1\n")
    expect lines_starting(output, "A new sky") == List.filled(3, "A new sky. Ann has the sun.")
    expect lines_starting(output, "The same sky")
      == List.filled(3, "The same sky again, with places traded. Bob has the sun.")
  })
}

// The words of the reports, the album and the verdict, however they're padded and wrapped.
fn results(output: Str) -> Text {
  blocks = output.split_text("\n\n").filter(
    block => ["photograph.", "CLICK!", "== The album", "To fly these"].any(
      mark => block.contains(mark)
    )
  )
  blocks[1..].join(" ").words().list().join(" ")
}

test "two pilots get the photographs and points that I and the computer would" with scenarios {
  seed = each(1..=12)
  with_game(() => {
    solo = play("--seed {seed}", blind_keys(seed).join("\n"))
    picks = in_picking_order(maneuvers_of("You", solo), maneuvers_of("Rival", solo))
    expect picks.size == 48

    var expected = results(solo)
    for (phrase, named) in [
      ("You photograph the rival", "Ann photographs Bob"),
      ("The rival photographs you", "Bob photographs Ann"),
      ("The rival was in your", "Bob was in Ann's"),
      ("You were in the rival's", "Ann was in Bob's"),
      ("You win", "Ann wins"),
      ("The rival wins", "Bob wins"),
      ("You", "Ann"),
      ("Rival", "Bob"),
      (". To fly", "! To fly"),
      ("all! To fly", "all. To fly"),
    ] {
      expected = expected.replace(phrase, named)
    }

    expect results(play("--seed {seed} --pilots Ann,Bob", picks.join("\n"))) == expected

    longest = play("--seed {seed} --pilots Alexandria,Maximilian", picks.join("\n"))
    expect longest.lines().all(line => line.char_count() <= 80)
    expect results(longest) == expected.replace("Ann", "Alexandria").replace("Bob", "Maximilian")
  })
}

test "a look, help or a mistake asks the same pilot again, and keeps the other's pick"
    with scenarios {
  with_game(() => {
    output = play("--seed 3 --pilots Ann,Bob", "look s\nzz\nhl\nlook w\nhelp\no\nlook\ncr\n")
    asked = output.lines().filter(line => line.contains("your maneuver?")).map(line => line[..3])
    expect asked.join(" ") == "Ann Ann Ann Bob Bob Bob Bob Bob Ann"
    expect (maneuvers_of("Ann", output), maneuvers_of("Bob", output))
      == (["hard left"], ["climb right"])
  })
}

test "a maneuver is refused by the picker's own speed" with scenarios {
  with_game(() => {
    // After the first turn, Ann is at speed 1 and Bob at speed 3.
    output = play("--seed 3 --pilots Ann,Bob", "w\nf\no\nhl\nhl\no\n")
    expect lines_starting(output, "You can't") == [
      "You can't fly \"half loop\" now: you're too slow.",
      "You can't fly \"hard left\" now: you're too fast.",
    ]
  })
}
