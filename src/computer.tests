import ./pass { Pass, Pilot }
import ./flight { Plane }
import ./sky { Shower, Sky }

// In these tests the computer has the second seat, and the player has the first.
fn computers_view(now: Pass) -> View { View { pass: now, seat: :second } }

// It's the last turn. The sun is in the south, and there's one small shower in the north.
fn last_chance(computer: Plane, player: Plane) -> Pass {
  Pass {
    turn: pass.last_turn,
    sky: Sky { sun: :midday, wind: :east, showers: [Shower { east: 0, north: 7, radius: 1 }] },
    first: Pilot { plane: player },
    second: Pilot { plane: computer },
  }
}

fn choices(now: Pass, skill: Skill) -> List<Maneuver> {
  var rng = random.new(1), seen = List<Maneuver>()
  for _ in 0..30 {
    seen.push_unique(choose(computers_view(now), :points, skill, edit rng))
  }

  seen
}

const northbound = Plane { east: 0, north: -2, altitude: 5, heading: :north, speed: 2 }

// Fast, at the ceiling and at the edge of the box, this plane can only wing over, to 4 north.
const cornered = Plane { east: 0, north: 5, altitude: 5, heading: :north, speed: 3 }

test "it takes the best photograph of a rival that can't dodge" {
  now = last_chance(northbound, cornered)
  expect cornered.options() == [:wingover]
  expect choices(now, each(Skill.all)) == [:throttle]
}

test "it dodges a rival that can't follow, and not always the same way" {
  stuck = Plane { ..cornered, north: -5, heading: :south }
  now = last_chance(northbound, stuck)
  expect now.after(:wingover, :straight).first.score > 0

  dodges = choices(now, each(Skill.all))
  expect dodges.size >= 4
  for dodge in dodges { expect now.after(:wingover, dodge).first.score == 0 }
}

test "it picks a maneuver that it can fly, wherever the planes are" (
  computer: Plane,
  player: Plane,
  seed: Int,
) {
  var rng = random.new(seed)
  now = Pass { ..last_chance(computer, player), turn: 1 }
  expect computer.options().has(choose(computers_view(now), :points, :rookie, edit rng))
}

fn lead(now: Pass) -> Int { 100 * (now.second.score - now.first.score) }

// The most that the computer can expect to lead by after the last turn, in hundredths of a point.
// It's worked out from the player's side, so a poor solver would only make it harder to reach.
fn best_final_lead(now: Pass) -> Int {
  own = now.second.plane.options()
  rows = now.first.plane.options().map(reply => own.map(each => -lead(now.after(reply, each))))
  -mixing.value(Payoffs { rows, column_count: own.size }, 500)
}

test "no reply does much better than it should against the computer's actual picks" {
  var rng = random.new(each(1..=3))
  start = Pass { ..Pass.start(:midday, edit rng), turn: pass.last_turn }
  now = each(start, start.swapped())
  picks = List.filled_by(300, _ => choose(computers_view(now), :points, :rookie, edit rng))
  best = best_final_lead(now)
  for reply in now.first.plane.options() {
    average = picks.sum(own => lead(now.after(reply, own))) / picks.size

    // Chance alone moves an average of 300 picks by about 0.06 of a point.
    expect average >= best - 20
  }
}

type Lead = Int where -4 <= it <= 4

test "whatever the totals, it has a maneuver for the duel's last turn" (
  computer: Plane,
  player: Plane,
  earlier_lead: Lead,
  seed: Int,
) {
  var rng = random.new(seed)
  now = Pass {
    ..Pass.start(:midday, edit rng),
    turn: pass.last_turn,
    first: Pilot { plane: player },
    second: Pilot { plane: computer },
  }

  expect computer.options().has(choose(computers_view(now), :win(earlier_lead), :rookie, edit rng))
}

// The computer's share of the win, in percent.
fn share(earlier_lead: Int, end: Pass) -> Int {
  own = earlier_lead + end.second.score
  if own > end.first.score { 100 } else if own == end.first.score { 50 } else { 0 }
}

test "on the duel's last turn, no reply gets a much better result than it should" {
  var rng = random.new(each(1..=3))
  start = Pass { ..Pass.start(:midday, edit rng), turn: pass.last_turn }
  now = each(start, start.swapped())
  earlier_lead = each(-2..=2)
  options = now.second.plane.options()
  rows = now.first.plane.options()
    .map(reply => options.map(own => -share(earlier_lead, now.after(reply, own))))
  best = -mixing.value(Payoffs { rows, column_count: options.size }, 500)
  picks =
    List.filled_by(300, _ => choose(computers_view(now), :win(earlier_lead), :rookie, edit rng))
  for reply in now.first.plane.options() {
    // Chance alone moves an average of 300 picks by up to 3 percent.
    expect picks.sum(own => share(earlier_lead, now.after(reply, own))) / picks.size >= best - 9
  }
}

test "on the duel's last turn, points set the odds only if the best results are all alike" {
  points = Payoffs { rows: [[300, 0], [0, 100], [900, -1], [0, 0]], column_count: 2 }
  alike = Payoffs { ..points, rows: [[1, 1], [1, 1], [1, 0], [1, 1]] }
  expect solve_last_turn(alike, points).weights == [25, 75, 0, 0]
  unlike = Payoffs { ..points, rows: [[1, 0], [0, 1], [1, -1], [0, 0]] }
  expect solve_last_turn(unlike, points).weights == [50, 50, 0, 0]
}

test "once the result is settled, it plays just as it would for points" (
  seed: Int,
  has_sun: Bool,
  is_winning: Bool,
) {
  var rng = random.new(seed)
  start = Pass { ..Pass.start(:midday, edit rng), turn: pass.last_turn }
  now = if has_sun { start.swapped() } else { start }
  var same_luck = copy rng
  expect choose(computers_view(now), :win(if is_winning { 4 } else { -4 }), :rookie, edit rng)
    == choose(computers_view(now), :points, :rookie, edit same_luck)
}

// The player can only wing over, and after that there's one more turn.
fn two_turns_left(computer: Plane) -> Pass {
  Pass { ..last_chance(computer, cornered), turn: pass.last_turn - 1 }
}

test "the ace sets up its next photograph, and the rookie doesn't" {
  now = two_turns_left(Plane { east: -3, north: 3, altitude: 5, heading: :southeast, speed: 2 })

  // Each of these takes a portrait now, but only flying straight leaves a chance of another.
  expect [Maneuver.straight, :throttle, :dive].map(own => {
    next = now.after(:wingover, own)
    (lead(next), best_final_lead(next))
  }) == [(200, 275), (200, 200), (200, 200)]

  expect choices(now, :ace) == [:straight]
  expect Set.of(choices(now, :rookie)) == Set.of([Maneuver.throttle, :dive])
}

test "the ace's pick is close to the best over two turns, wherever it is" (
  computer: Plane,
  seed: Int,
) {
  var rng = random.new(seed)
  now = two_turns_left(computer)
  best = computer.options().map(own => best_final_lead(now.after(:wingover, own))).max()
    else panic("there's always an option")
  expect best_final_lead(now.after(:wingover, choose(computers_view(now), :points, :ace, edit rng)))
    >= best - 5
}
