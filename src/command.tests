const slow = Plane { east: 0, north: 0, altitude: 3, heading: :north, speed: 1 }

test "a maneuver goes by its key or its name" {
  expect parse(each("hl", "HL", " Hard \t left "), slow) == :fly(:hard_left)
}

test "every maneuver that's open can be typed" (plane: Plane) {
  for maneuver in plane.options() {
    expect parse(maneuver.key, plane) == :fly(maneuver)
    expect parse(maneuver.title, plane) == :fly(maneuver)
  }
}

test "there are commands that don't fly" {
  expect parse("Look  hard left", slow) == :look(:hard_left)
  expect parse("look c", slow) fails :refused(:climb, :too_slow)
  expect parse("look", slow) == :redraw
  expect parse(each("?", "help"), slow) == :help
}

test "hint is read in either case and with any spaces, but only by itself" {
  expect parse(each("hint", "HINT", " \t Hint  "), slow) == :hint
  expect parse(
    each("hint hr", "hint hint", "hints", "hin", "h int", "look hint"),
    slow,
  ) fails :unknown
}

test "only q or quit leaves" {
  expect parse(each("q", " QUIT "), slow) == :quit
  expect parse(each("qw", "qui", "quite", "q q"), slow) fails :unknown
}

test "anything else is a mistake" {
  expect parse(each("", "hard", "l r", "é"), slow) fails :unknown
  expect parse([0xff], slow) fails :unknown
  expect parse("c", slow) fails :refused(:climb, :too_slow)
}

test "no other word of up to three letters flies a maneuver" {
  letters = "abcdefghijklmnopqrstuvwxyz".char_list().map(letter => "{letter}")
  pairs = letters.flat_map(first => letters.map(second => first + second))
  triples = letters.flat_map(first => pairs.map(rest => first + rest))
  cruising = Plane { ..slow, speed: 2 }
  flown = (letters + pairs + triples).filter(
    word => (parse(word, cruising) catch _ { Command.help }) is :fly(_)
  )
  expect flown.join(" ") == "c d f l r s w cl cr dl dr hl hr"
}
