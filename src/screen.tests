import random
import ./flight { Plane }
import ./pass { Pilot }
import ./sky { Shower, Sky }

// The sun is in the south and the rain is in the north. The rival can only wing over, to I5.
const chase = Pass {
  turn: 1,
  sky: Sky { sun: :midday, wind: :east, showers: [Shower { east: 0, north: 7, radius: 1 }] },
  player: Pilot { plane: Plane { east: 0, north: -2, altitude: 5, heading: :north, speed: 2 } },
  computer: Pilot { plane: Plane { east: 0, north: 5, altitude: 5, heading: :north, speed: 3 } },
}

test "the menu counts the chances and the risks of each maneuver" {
  expect menu(chase)[2] == "f   full throttle I8   5   3     1    -"
  expect menu(chase.swapped())[1] == "w   wingover      I5   5   1     -    8"
}

test "a preview moves the player's ring, and lists the rival's replies" {
  lines = preview(chase, :throttle).lines().map(line => "{line}")
  expect lines[2].ends_with("wingover       I5    5   You +3")
  expect lines[9].starts_with(" 8       · · · · · Y↑")

  hiding = preview(chase.swapped(), :wingover)
  expect hiding.contains("straight       I9    5   Rival +2")
  expect hiding.contains("dive left      F8    4   -")
  dry = Pass { ..chase, sky: Sky { ..chase.sky, showers: [] } }
  expect preview(dry, :throttle).contains("wingover       I5    5   no rain")
}

test "the report reveals both maneuvers, and who scored" {
  expect report(duel.foresee(chase, :throttle, :wingover)) == """
    You: full throttle, to I8 at altitude 5.
    Rival: wingover, to I5 at altitude 5.
    CLICK! You photograph the rival against the rain at I3: a close-up, 3 points.
    ░░░░░░░.-=======-.░░░░░░░
    ░░░░.='           '=.░░░░
    ░░░/     ──╤O╤──     \\░░░
    ░░(                   )░░   "Cartwheeling on one wingtip, high in the ring, with
    ░░░\\                 /░░░   every raindrop lit."
    ░░░░'=.           .='░░░░
    ░░░░░░░'-=======-'░░░░░░░
    """
  expect report(duel.foresee(chase.swapped(), :wingover, :wingover))
    .contains("CLICK! The rival photographs you against the rain at I3: a long shot, 1 point.")
}

test "the report says why there's no photograph" {
  dry = Pass { ..chase, sky: Sky { ..chase.sky, showers: [] } }
  expect report(duel.foresee(dry, :straight, :wingover)).contains("rival was in your ring, but")
  expect report(duel.foresee(dry.swapped(), :wingover, :straight))
    .contains("You were in the rival's")
  backlit = Pass { ..chase, sky: Sky { ..chase.sky, sun: :morning } }
  expect report(duel.foresee(backlit, :straight, :wingover)).contains("Neither of you")
}

test "the board fits a terminal of 80 by 24" (seed: Int) {
  var rng = random.new(seed)
  game = Duel(edit rng)
  for at in 0..game.passes.size {
    lines = board(game, at).lines().map(line => line.char_count())
    expect lines.size <= 23 and lines.all(width => width <= 80)
  }
}

test "the album lists each photograph with its taker and its points" {
  turns = [
    duel.foresee(chase, :throttle, :wingover),
    duel.foresee(chase.swapped(), :wingover, :wingover),
  ]
  expect album(turns.filter_map(turn => turn.photo)) == """
    == The album ==
    You   +3  midday   Cartwheeling on one wingtip, high in the ring, with every
                       raindrop lit.
    Rival +1  midday   Cartwheeling on one wingtip, high in the ring, with every
                       raindrop lit.
    """
  expect album([]) == "The album is empty."
}

test "the higher score wins" {
  expect verdict(7, 5) == "You win, 7 to 5!"
  expect verdict(5, 7) == "The rival wins, 7 to 5."
  expect verdict(4, 4) == "It's a draw, 4 all."
}
