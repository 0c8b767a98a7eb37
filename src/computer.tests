import ./pass { Pilot }
import ./flight { Plane }
import ./sky { Shower, Sky }

// It's the last turn. The sun is in the south, and there's one small shower in the north.
fn last_chance(computer: Plane, player: Plane) -> Pass {
  Pass {
    turn: pass.last_turn,
    sky: Sky { sun: :midday, wind: :east, showers: [Shower { east: 0, north: 7, radius: 1 }] },
    player: Pilot { plane: player },
    computer: Pilot { plane: computer },
  }
}

fn choices(now: Pass, skill: Skill) -> List<Maneuver> {
  var rng = random.new(1), seen = List<Maneuver>()
  for _ in 0..30 { seen.push_unique(choose(now, skill, edit rng)) }
  seen
}

const northbound = Plane { east: 0, north: -2, altitude: 5, heading: :north, speed: 2 }

// Fast, at the ceiling and at the edge of the box, this plane can only wing over, to 4 north.
const cornered = Plane { east: 0, north: 5, altitude: 5, heading: :north, speed: 3 }

test "it takes the best photograph of a rival that can't dodge" {
  now = last_chance(northbound, cornered)
  expect cornered.options() == [:wingover]
  expect choices(now, each(Skill.all)) == [:throttle]
}

test "it dodges a rival that can't follow, and not always the same way" {
  stuck = Plane { ..cornered, north: -5, heading: :south }
  now = last_chance(northbound, stuck)
  expect now.after(:wingover, :straight).player.score > 0

  dodges = choices(now, each(Skill.all))
  expect dodges.size >= 4
  for dodge in dodges { expect now.after(:wingover, dodge).player.score == 0 }
}

test "it picks a maneuver that it can fly, wherever the planes are" (
  computer: Plane,
  player: Plane,
  seed: Int,
) {
  var rng = random.new(seed)
  now = Pass { ..last_chance(computer, player), turn: 1 }
  expect computer.options().has(choose(now, :rookie, edit rng))
}
