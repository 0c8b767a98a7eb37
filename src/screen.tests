import random
import ./flight { Plane }
import ./pass { Pilot }
import ./sky { Shower, Sky }

// The sun is in the south and the rain is in the north. The rival can only wing over, to I5.
const chase = Pass {
  turn: 1,
  sky: Sky { sun: :midday, wind: :east, showers: [Shower { east: 0, north: 7, radius: 1 }] },
  player: Pilot { plane: Plane { east: 0, north: -2, altitude: 5, heading: :north, speed: 2 } },
  computer: Pilot { plane: Plane { east: 0, north: 5, altitude: 5, heading: :north, speed: 3 } },
}

test "the menu counts the chances and the risks of each maneuver" {
  expect menu(chase)[2] == "f   full throttle I8   5   3     1    -"
  expect menu(chase.swapped())[1] == "w   wingover      I5   5   1     -    8"
}

test "a preview moves the player's ring, and lists the rival's replies" {
  lines = preview(chase, :throttle).lines().map(line => "{line}")
  expect lines[2].ends_with("wingover       I5    5   You +3")
  expect lines[9].starts_with(" 8       · · · · · Y↑")

  hiding = preview(chase.swapped(), :wingover)
  expect hiding.contains("straight       I9    5   Rival +2")
  expect hiding.contains("dive left      F8    4   -")
  dry = Pass { ..chase, sky: Sky { ..chase.sky, showers: [] } }
  expect preview(dry, :throttle).contains("wingover       I5    5   no rain")
  expect preview(dry.swapped(), :wingover).contains("straight       I9    5   no rain")
}

test "the report reveals both maneuvers, and who scored" {
  expect report(duel.foresee(chase, :throttle, :wingover)) == """
    You: full throttle, to I8 at altitude 5.
    Rival: wingover, to I5 at altitude 5.
    CLICK! You photograph the rival against the rain at I3: a close-up, 3 points.
    ░░░░░░░.-=======-.░░░░░░░
    ░░░░.='           '=.░░░░
    ░░░/     ──╤O╤──     \\░░░
    ░░(                   )░░   "Cartwheeling on one wingtip, high in the ring, with
    ░░░\\                 /░░░   every raindrop lit."
    ░░░░'=.           .='░░░░
    ░░░░░░░'-=======-'░░░░░░░
    """
  expect report(duel.foresee(chase.swapped(), :wingover, :wingover))
    .contains("CLICK! The rival photographs you against the rain at I3: a long shot, 1 point.")
}

test "the report says why there's no photograph" {
  dry = Pass { ..chase, sky: Sky { ..chase.sky, showers: [] } }
  expect report(duel.foresee(dry, :straight, :wingover)).contains("rival was in your ring, but")
  expect report(duel.foresee(dry.swapped(), :wingover, :straight))
    .contains("You were in the rival's")
  backlit = Pass { ..chase, sky: Sky { ..chase.sky, sun: :morning } }
  expect report(duel.foresee(backlit, :straight, :wingover)).contains("Neither of you")
}

// Flies both planes at random, and stops partway through the duel.
fn partly_flown(seed: Int, turns: TurnsFlown) -> Duel {
  var rng = random.new(seed)
  var game = Duel(edit rng)
  for turn in 0..turns {
    now = game.passes[turn / 4]
    by_player = rng.choice(now.player.plane.options()) else panic("there's always an option")
    by_computer = rng.choice(now.computer.plane.options()) else panic("there's always an option")
    _ = game.fly(turn / 4, by_player, by_computer)
  }

  game
}

type TurnsFlown = Int where 0 <= it < 24

// Splits the 18 lines below a title into the chart and what's beside it.
fn chart_and_side(screen: Str) -> (List<Text>, List<Text>) {
  rows = screen.lines()[1..19].map(line => line.pad_end(chart_columns).char_list())
  (rows.map(row => trimmed(row[..chart_columns])), rows.map(row => trimmed(row[chart_columns..])))
}

fn trimmed(chars: [Char]) -> Text { "{chars.map(char => "{char}").join("").trim_end()}" }

fn chart_of(sky: Sky, player: Plane, rival: Plane) -> List<Text> {
  chart.draw(sky, player, rival).map(line => "{line.trim_end()}")
}

test "the board shows this turn's chart and the player's menu" (seed: Int, turns: TurnsFlown) {
  game = partly_flown(seed, turns)
  now = game.passes[turns / 4]
  shown = board(game, turns / 4)
  expect shown.starts_with("== Pass {turns / 4 + 1} of 6, turn {turns % 4 + 1} of 4: ")

  (drawn, side) = chart_and_side(shown)
  expect drawn == chart_of(now.sky, now.player.plane, now.computer.plane)

  options = now.player.plane.options()
  replies = now.computer.plane.options()
  for index, maneuver in options {
    to = now.player.plane.after(maneuver)
    ends = replies.map(reply => now.after(maneuver, reply))
    snaps = ends.count(end => end.player.score > now.player.score)
    risks = ends.count(end => end.computer.score > now.computer.score)
    ending = "{chart.cell_name(to.place())} {to.altitude} {to.speed}"
    expect side[1 + index].replace("-", "0").words().list().join(" ")
      == "{maneuver.key} {maneuver.title} {ending} {snaps} {risks}"
  }

  expect side[1 + options.size] == ""
  expect side[2 + options.size].starts_with("The rival has {replies.size} maneuver")
}

test "a preview shows this turn's rain, and what each reply would score" (
  seed: Int,
  turns: TurnsFlown,
  pick: u8,
) {
  now = partly_flown(seed, turns).passes[turns / 4]
  options = now.player.plane.options()
  maneuver = options[Int(pick) % options.size]
  (drawn, side) = chart_and_side(preview(now, maneuver))
  expect drawn == chart_of(now.sky, now.player.plane.after(maneuver), now.computer.plane)

  for index, reply in now.computer.plane.options() {
    end = now.after(maneuver, reply)
    to = end.computer.plane
    row = side[1 + index].words().list().join(" ")
    expect row.starts_with("{reply.title} {chart.cell_name(to.place())} {to.altitude} ")

    won = end.player.score - now.player.score
    lost = end.computer.score - now.computer.score
    expect row.ends_with("You +{won}") == (won > 0) and row.ends_with("Rival +{lost}") == (lost > 0)
    expect row.contains("+") == (won + lost > 0)
  }
}

test "two planes over one cell both say whether it's raining there" {
  rival = chase.computer.plane
  player = Plane { ..rival, altitude: each(1..=5) }
  wet = Sky { ..chase.sky, showers: [Shower { east: 0, north: 5, radius: 1 }] }
  expect pilot_line(:player, player, 0, wet).ends_with("score 0   in rain")
  expect pilot_line(:computer, rival, 12, wet)
    == "Rival I4   heading N   speed 3   altitude 5 █████   score 12   in rain"
  expect pilot_line(:player, player, 0, chase.sky).ends_with("score 0")
  expect pilot_line(:computer, rival, 12, chase.sky).ends_with("score 12")
}

test "the board fits a terminal of 80 by 24" (seed: Int) {
  var rng = random.new(seed)
  game = Duel(edit rng)
  for at in 0..game.passes.size {
    lines = board(game, at).lines().map(line => line.char_count())
    expect lines.size <= 23 and lines.all(width => width <= 80)
  }
}

test "the album lists each photograph with its taker and its points" {
  turns = [
    duel.foresee(chase, :throttle, :wingover),
    duel.foresee(chase.swapped(), :wingover, :wingover),
  ]
  expect album(turns.filter_map(turn => turn.photo)).join("\n") == """
    == The album ==
    You   +3  midday   Cartwheeling on one wingtip, high in the ring, with every
                       raindrop lit.
    Rival +1  midday   Cartwheeling on one wingtip, high in the ring, with every
                       raindrop lit.
    """
  expect album([]) == ["The album is empty."]
}

test "the higher score wins" {
  expect verdict(7, 5) == "You win, 7 to 5!"
  expect verdict(5, 7) == "The rival wins, 7 to 5."
  expect verdict(4, 4) == "It's a draw, 4 all."
}
