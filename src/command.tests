const slow = Plane { east: 0, north: 0, altitude: 3, heading: :north, speed: 1 }

test "a maneuver goes by its key or its name" {
  expect parse(each("hl", "HL", " Hard \t left "), slow) == :fly(:hard_left)
}

test "every maneuver that's open can be typed" (plane: Plane) {
  for maneuver in plane.options() {
    expect parse(maneuver.key, plane) == :fly(maneuver)
    expect parse(maneuver.title, plane) == :fly(maneuver)
  }
}

test "there are commands that don't fly" {
  expect parse("Look  hard left", slow) == :look(:hard_left)
  expect parse("look c", slow) fails :refused(:climb, :too_slow)
  expect parse("look", slow) == :redraw
  expect parse(each("?", "help"), slow) == :help
}

test "anything else is a mistake" {
  expect parse(each("", "hard", "l r", "é"), slow) fails :unknown
  expect parse([0xff], slow) fails :unknown
  expect parse("c", slow) fails :refused(:climb, :too_slow)
}
