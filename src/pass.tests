import ./sky { Shower }

// The sun is in the south and the rain is in the north, and both planes are flying east.
fn side_by_side(gap: Int) -> Pass {
  plane = Plane { east: -2, north: -4, altitude: 3, heading: :east, speed: 2 }
  Pass {
    turn: 1,
    sky: Sky { sun: :midday, wind: :east, showers: [Shower { east: -1, north: 7, radius: 1 }] },
    first: Pilot { plane },
    second: Pilot { plane: Plane { ..plane, north: gap - 4 } },
  }
}

fn scores(pass: Pass) -> (Int, Int) { (pass.first.score, pass.second.score) }

test "a nearer rival is worth more" {
  (gap, expected) = each((1, 3), (3, 3), (4, 2), (6, 2), (7, 1))
  expect scores(side_by_side(gap).after(:straight, :straight)) == (expected, 0)
  expect scores(side_by_side(gap).swapped().after(:straight, :straight)) == (0, expected)
}

test "a rival that maneuvers away in the same turn escapes the photograph" {
  expect scores(side_by_side(3).after(:straight, :wingover)) == (0, 0)
}

test "the photograph is taken before the showers drift" {
  pass = side_by_side(3)
  drifting_away = Pass { ..pass, sky: Sky { ..pass.sky, wind: :west } }
  next = drifting_away.after(:straight, :straight)
  expect scores(next) == (3, 0)
  expect next.sky.showers[0].east == -2
}

test "planes that meet in one cell pass without a photograph" {
  next = side_by_side(4).after(:hard_left, :hard_right)
  expect next.first.plane.place() == next.second.plane.place()
  expect scores(next) == (0, 0)
}

test "a pass starts with the second plane in the first's ring, and lasts 4 turns" (
  sun: Sun,
  seed: Int,
) {
  var rng = random.new(seed)
  var pass = Pass.start(sun, edit rng), turns = 0
  expect camera.is_in_ring(sun, pass.first.plane.place(), pass.second.plane.place())
  while not pass.is_over() {
    pass = pass.after(:wingover, :wingover)
    turns += 1
  }

  expect turns == 4
}
