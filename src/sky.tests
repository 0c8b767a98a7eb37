fn one_shower(east: ChartOffset, radius: Radius) -> Sky {
  Sky { sun: :midday, wind: :east, showers: [Shower { east, north: 0, radius }] }
}

fn rain_row(sky: Sky, north: Int, up: Int = 0) -> Text {
  var row = ""
  for east in -chart_reach..=chart_reach {
    row.add(if sky.is_raining(Point { east, north, up }) { "/" } else { "." })
  }

  row
}

test "a shower is round" {
  sky = one_shower(0, 2)
  expect rain_row(sky, 1) == "....../////......"
  expect rain_row(sky, 2) == ".......///......."
  expect rain_row(sky, 3) == "................."
}

test "rain falls from the clouds to the ground" {
  up = each(-1..=cloud_base + 1)
  expect rain_row(one_shower(0, 1), 0, up).contains("/") == (0 <= up <= 6)
}

test "a shower drifts off one side and in at the other" {
  sky = one_shower(7, 1)
  expect rain_row(sky, 0) == "..............///"
  expect rain_row(sky.drifted(), 0) == "/..............//"
  expect rain_row(sky.drifted().drifted(), 0) == "//............../"
}

test "sunlight slants down and away from the sun" {
  expect Sun.midday.toward() == :south
  expect Sun.midday.light() == Point { east: 0, north: 3, up: -1 }
  expect Sun.morning.light() == Point { east: -3, north: 0, up: -1 }
}

test "the large showers stay opposite the sun as they drift" (sun: Sun, seed: Int, turns: u8) {
  var rng = random.new(seed)
  var sky = Sky.showery(sun, edit rng)
  for _ in 0..Int(turns) { sky = sky.drifted() }

  large = sky.showers.filter(shower => shower.radius == 2)
  expect large.size == 3 and sky.showers.size == 6
  for shower in large {
    expect shower.east * sun.away.eastward + shower.north * sun.away.northward >= 5
  }
}

test "the wind blows across the sunlight, one way or the other" {
  (sun, across): (Sun, [Heading; 2]) =
    each((:morning, [:north, :south]), (:midday, [:east, :west]), (:evening, [:north, :south]))
  var rng = random.new(1), winds = Set<Heading>()
  for _ in 0..20 { winds.add(Sky.showery(sun, edit rng).wind) }

  expect winds == Set.of(across)
}
