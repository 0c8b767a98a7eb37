import random
import ./flight { Plane }
import ./pass { Pass, Pilot }
import ./pilots { Names }
import ./sky { Shower, Sky }

// The sun is in the south and the rain is in the north. The rival can only wing over, to I5.
const chase = Pass {
  turn: 1,
  sky: Sky { sun: :midday, wind: :east, showers: [Shower { east: 0, north: 7, radius: 1 }] },
  first: Pilot { plane: Plane { east: 0, north: -2, altitude: 5, heading: :north, speed: 2 } },
  second: Pilot { plane: Plane { east: 0, north: 5, altitude: 5, heading: :north, speed: 3 } },
}

const solo = Lineup.solo(:rookie)

const chasing = View { pass: chase, seat: :first }
const chased = View { pass: chase, seat: :second }

test "the menu counts the chances and the risks of each maneuver" {
  expect menu(chasing)[2] == "f   full throttle I8   5   3     1    -"
  expect menu(chased)[1] == "w   wingover      I5   5   1     -    8"
}

test "a preview moves the pilot's own ring, and lists the rival's replies" {
  lines = preview(chasing, :throttle).lines().map(line => "{line}")
  expect lines[2].ends_with("wingover       I5    5   You +3")
  expect lines[9].starts_with(" 8       · · · · · Y↑")

  hiding = preview(chased, :wingover)
  expect hiding.contains("straight       I9    5   Rival +2")
  expect hiding.contains("dive left      F8    4   -")
  dry = Pass { ..chase, sky: Sky { ..chase.sky, showers: [] } }
  expect preview(View { ..chasing, pass: dry }, :throttle)
    .contains("wingover       I5    5   no rain")
  expect preview(View { ..chased, pass: dry }, :wingover)
    .contains("straight       I9    5   no rain")
}

test "the report reveals both maneuvers, and who scored" {
  expect report(duel.foresee(chase, :throttle, :wingover), solo) == """
    You: full throttle, to I8 at altitude 5.
    Rival: wingover, to I5 at altitude 5.
    CLICK! You photograph the rival against the rain at I3: a close-up, 3 points.
    ░░░░░░░.-=======-.░░░░░░░
    ░░░░.='           '=.░░░░
    ░░░/     ──╤O╤──     \\░░░
    ░░(                   )░░   "Cartwheeling on one wingtip, high in the ring, with
    ░░░\\                 /░░░   every raindrop lit."
    ░░░░'=.           .='░░░░
    ░░░░░░░'-=======-'░░░░░░░
    """
  expect report(duel.foresee(chase.swapped(), :wingover, :wingover), solo)
    .contains("CLICK! The rival photographs you against the rain at I3: a long shot, 1 point.")
}

test "the report says why there's no photograph" {
  dry = Pass { ..chase, sky: Sky { ..chase.sky, showers: [] } }
  expect report(duel.foresee(dry, :straight, :wingover), solo)
    .contains("rival was in your ring, but")
  expect report(duel.foresee(dry.swapped(), :wingover, :straight), solo)
    .contains("You were in the rival's")
  backlit = Pass { ..chase, sky: Sky { ..chase.sky, sun: :morning } }
  expect report(duel.foresee(backlit, :straight, :wingover), solo).contains("Neither of you")
}

// Flies both planes at random, and stops partway through the duel.
fn partly_flown(seed: Int, turns: TurnsFlown) -> Duel {
  var rng = random.new(seed)
  var game = Duel(edit rng)
  for turn in 0..turns {
    now = game.passes[turn / 4]
    by_first = rng.choice(now.first.plane.options()) else panic("there's always an option")
    by_second = rng.choice(now.second.plane.options()) else panic("there's always an option")
    _ = game.fly(turn / 4, by_first, by_second)
  }

  game
}

type TurnsFlown = Int where 0 <= it < 24

// Splits the 18 lines below a title into the chart and what's beside it.
fn chart_and_side(screen: Str) -> (List<Text>, List<Text>) {
  rows = screen.lines()[1..19].map(line => line.pad_end(chart_columns).char_list())
  (rows.map(row => trimmed(row[..chart_columns])), rows.map(row => trimmed(row[chart_columns..])))
}

fn trimmed(chars: [Char]) -> Text { "{chars.map(char => "{char}").join("").trim_end()}" }

fn chart_of(sky: Sky, own: Plane, rival: Plane) -> List<Text> {
  chart.draw(sky, own, rival).map(line => "{line.trim_end()}")
}

test "the board shows this turn's chart and the seat's menu" (
  seed: Int,
  turns: TurnsFlown,
  seat: Seat,
) {
  game = partly_flown(seed, turns)
  now = if seat is :first { game.passes[turns / 4] } else { game.passes[turns / 4].swapped() }
  shown = board(game, turns / 4, seat, solo)
  expect shown.starts_with("== Pass {turns / 4 + 1} of 6, turn {turns % 4 + 1} of 4: ")

  (drawn, side) = chart_and_side(shown)
  expect drawn == chart_of(now.sky, now.first.plane, now.second.plane)

  options = now.first.plane.options()
  replies = now.second.plane.options()
  for index, maneuver in options {
    to = now.first.plane.after(maneuver)
    ends = replies.map(reply => now.after(maneuver, reply))
    snaps = ends.count(end => end.first.score > now.first.score)
    risks = ends.count(end => end.second.score > now.second.score)
    ending = "{chart.cell_name(to.place())} {to.altitude} {to.speed}"
    expect side[1 + index].replace("-", "0").words().list().join(" ")
      == "{maneuver.key} {maneuver.title} {ending} {snaps} {risks}"
  }

  expect side[1 + options.size] == ""
  expect side[2 + options.size].starts_with("The rival has {replies.size} maneuver")
}

test "a preview shows this turn's rain, and what each reply would score" (
  seed: Int,
  turns: TurnsFlown,
  seat: Seat,
  pick: u8,
) {
  game = partly_flown(seed, turns)
  now = if seat is :first { game.passes[turns / 4] } else { game.passes[turns / 4].swapped() }
  options = now.first.plane.options()
  maneuver = options[Int(pick) % options.size]
  (drawn, side) = chart_and_side(preview(game.seen_from(turns / 4, seat), maneuver))
  expect drawn == chart_of(now.sky, now.first.plane.after(maneuver), now.second.plane)

  for index, reply in now.second.plane.options() {
    end = now.after(maneuver, reply)
    to = end.second.plane
    row = side[1 + index].words().list().join(" ")
    expect row.starts_with("{reply.title} {chart.cell_name(to.place())} {to.altitude} ")

    won = end.first.score - now.first.score
    lost = end.second.score - now.second.score
    expect row.ends_with("You +{won}") == (won > 0) and row.ends_with("Rival +{lost}") == (lost > 0)
    expect row.contains("+") == (won + lost > 0)
  }
}

test "two planes over one cell both say whether it's raining there" {
  rival = chase.second.plane
  own = Plane { ..rival, altitude: each(1..=5) }
  wet = Sky { ..chase.sky, showers: [Shower { east: 0, north: 5, radius: 1 }] }
  expect pilot_line("You   ", own, 0, wet).ends_with("score 0   in rain")
  expect pilot_line("Rival ", rival, 12, wet)
    == "Rival I4   heading N   speed 3   altitude 5 █████   score 12   in rain"
  expect pilot_line("You   ", own, 0, chase.sky).ends_with("score 0")
  expect pilot_line("Rival ", rival, 12, chase.sky).ends_with("score 12")
}

test "the board fits a terminal of 80 by 24" (seed: Int) {
  var rng = random.new(seed)
  game = Duel(edit rng)
  for at in 0..game.passes.size {
    lines = board(game, at, :first, solo).lines().map(line => line.char_count())
    expect lines.size <= 23 and lines.all(width => width <= 80)
  }
}

test "the album lists each photograph with its taker and its points" {
  turns = [
    duel.foresee(chase, :throttle, :wingover),
    duel.foresee(chase.swapped(), :wingover, :wingover),
  ]
  expect album(turns.filter_map(turn => turn.photo), solo).join("\n") == """
    == The album ==
    You   +3  midday   Cartwheeling on one wingtip, high in the ring, with every
                       raindrop lit.
    Rival +1  midday   Cartwheeling on one wingtip, high in the ring, with every
                       raindrop lit.
    """
  expect album([], solo) == ["The album is empty."]
}

test "the higher score wins" {
  expect verdict(7, 5, solo) == "You win, 7 to 5!"
  expect verdict(5, 7, solo) == "The rival wins, 7 to 5."
  expect verdict(4, 4, solo) == "It's a draw, 4 all."
}

fn pair(names: Str) -> Lineup { :pair(Names.read(names) else panic("those are two names")) }

const ann_and_bob = pair("Ann,Bob")
const longest_names = pair("Alexandria,Maximilian")

test "names only change the two lines under the chart, and the picker's is first" (
  seed: Int,
  turns: TurnsFlown,
  seat: Seat,
) {
  game = partly_flown(seed, turns)
  named = board(game, turns / 4, seat, longest_names)
  expect named.lines()[..20] == board(game, turns / 4, seat, solo).lines()[..20]
  expect named.lines().all(line => line.char_count() <= 80)

  unnamed = board(game, turns / 4, :first, solo)
  first = unnamed.lines()[20].replace("You   ", "Alexandria ")
  second = unnamed.lines()[21].replace("Rival ", "Maximilian ")
  expect named.lines()[20..].join("\n")
    == if seat is :first { "{first}\n{second}" } else { "{second}\n{first}" }
}

test "a report names both pilots, and gives the first-named one's maneuver first" {
  expect report(duel.foresee(chase.swapped(), :wingover, :throttle), ann_and_bob).starts_with("""
    Ann: wingover, to I5 at altitude 5.
    Bob: full throttle, to I8 at altitude 5.
    CLICK! Bob photographs Ann against the rain at I3: a close-up, 3 points.
    """)

  dry = Pass { ..chase, sky: Sky { ..chase.sky, showers: [] } }
  expect report(duel.foresee(dry, :straight, :wingover), ann_and_bob)
    .ends_with("\nNo photograph. Bob was in Ann's ring, but with no rain behind.")
  expect report(duel.foresee(dry.swapped(), :wingover, :straight), ann_and_bob)
    .ends_with("\nNo photograph. Ann was in Bob's ring, but with no rain behind.")
}

test "a CLICK line of over 80 columns breaks at the last space that fits" {
  (names, ending) = each(
    ("Alexandria,Anna", "3 points."),
    ("Alexandria,Annie", "3\npoints."),
    ("Alexandria,Maximilian", "3\npoints."),
  )
  who = names.replace(",", " photographs ")
  expect report(duel.foresee(chase, :throttle, :wingover), pair(names))
    .contains("\nCLICK! {who} against the rain at I3: a close-up, {ending}\n░")
}

test "the album and the verdict name the pilots" {
  photo = duel.foresee(chase, :throttle, :wingover).photo else panic("the rival can't dodge")
  expect album([photo], pair("Jo,Maximilian"))[1] == """
    Jo         +3  midday   Cartwheeling on one wingtip, high in the ring, with
                            every raindrop lit.
    """
  expect verdict(7, 5, ann_and_bob) == "Ann wins, 7 to 5!"
  expect verdict(5, 7, ann_and_bob) == "Bob wins, 7 to 5!"
  expect verdict(4, 4, ann_and_bob) == "It's a draw, 4 all."
}
