fn one_shower(east: ChartOffset, radius: Radius) -> Sky {
  Sky { sun: :south, wind: :east, showers: [Shower { east, north: 0, radius }] }
}

fn rain_row(sky: Sky, north: Int, up: Int = 0) -> Text {
  var row = ""
  for east in -chart_reach..=chart_reach {
    row.add(if sky.is_raining(Point { east, north, up }) { "/" } else { "." })
  }

  row
}

test "a shower is round" {
  sky = one_shower(0, 2)
  expect rain_row(sky, 1) == "....../////......"
  expect rain_row(sky, 2) == ".......///......."
  expect rain_row(sky, 3) == "................."
}

test "rain falls from the clouds to the ground" {
  up = each(-1..=cloud_base + 1)
  expect rain_row(one_shower(0, 1), 0, up).contains("/") == (0 <= up <= 6)
}

test "a shower drifts off one side and in at the other" {
  sky = one_shower(7, 1)
  expect rain_row(sky, 0) == "..............///"
  expect rain_row(sky.after(1), 0) == "/..............//"
  expect rain_row(sky.after(1).after(2), 0) == "//............../"
}

test "the sun moves one point clockwise after every third turn" {
  var sky = one_shower(0, 1), points = List<Text>()
  for turn in 1..=7 {
    points.push(sky.sun.letters)
    sky = sky.after(turn)
  }

  expect points.join(" ") == "S S S SW SW SW W"
}

test "sunlight slants down and away from the sun" {
  expect sunlight(:south) == Point { east: 0, north: 3, up: -1 }
  expect sunlight(:northeast) == Point { east: -2, north: -2, up: -1 }
}

test "every seed scatters four showers" (seed: Int) {
  var rng = random.new(seed)
  expect Sky.scattered(:south, edit rng).showers.map(shower => shower.radius) == [1, 2, 1, 2]
}
