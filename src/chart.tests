import ./sky { Shower }

const own = Plane { east: 0, north: -3, altitude: 3, heading: :northeast, speed: 2 }
const rival = Plane { east: 1, north: 2, altitude: 3, heading: :west, speed: 1 }

test "the chart shows the planes, the sun, the rain and the ring" {
  sky = Sky { sun: :midday, wind: :east, showers: [Shower { east: -3, north: 6, radius: 2 }] }
  expect draw(sky, own, rival).map(line => "{line.trim_end()}").join("\n") == """
       A B C D E F G H I J K L M N O P Q
     1         ░░░░░░
     2       ░░░░░░░░░░
     3       ░░░░░░░░░░
     4       *░*░*░*░*░o o o o o o
     5       * *░*░*░* o o o o o o
     6       · * * * * o o o o o ·
     7       · · * * * o R←o o · ·
     8       · · o * * o o o o · ·
     9       · · · * * o o o · · ·
    10       · · · · * o o · · · ·
    11       · · · · · o · · · · ·
    12       · · · · · Y↗· · · · ·
    13       · · · · · · · · · · ·
    14       · · · · · · · · · · ·
    15
    16
    17                 ☼
    """
}

test "the chart agrees with the camera and the rain in every open cell" (
  sky: Sky,
  you: Plane,
  other: Plane,
) {
  rows = draw(sky, you, other)[1..].map(line => line.char_list())
  for row, chars in rows {
    for column in 0..17 {
      (mark, weather) = (chars[3 + 2 * column], chars[4 + 2 * column])
      at = Point { east: column - 8, north: 8 - row, up: other.altitude }
      if mark is 'Y' | 'R' { continue }
      expect (weather == '░') == sky.is_raining(at)
      if flight.is_in_box(at.east, at.north) {
        expect (mark == '*') == (camera.shoot(sky, you.place(), at) is :framed(_))
        expect (mark is '*' | 'o') == camera.is_in_ring(sky.sun, you.place(), at)
      }
    }
  }
}

test "the sun is drawn once: east in the morning, south at midday and west in the evening" {
  (sun, row, column): (Sun, Int, Char) =
    each((:morning, 9, 'Q'), (:midday, 17, 'I'), (:evening, 9, 'A'))
  lines = draw(Sky { sun, wind: :east, showers: [] }, own, rival)
  expect lines.join("").count("☼") == 1
  expect lines[row].char_list().find('☼') == lines[0].char_list().find(column)
}

test "the legend names the marks that are drawn" {
  expect legend.split_text("   ").map(entry => "{entry}")
    == ["Y you", "R rival", "☼ sun", "░ rain", "o your ring", "* your ring, with rain behind"]
}

test "planes that share a cell are both shown" {
  sky = Sky { sun: :midday, wind: :east, showers: [] }
  expect draw(sky, own, Plane { ..own, altitude: 5 })[12].contains("YR")
}

test "the readout gives the cell, heading, speed and altitude" {
  expect readout("You   ", own) == "You   I12  heading NE  speed 2   altitude 3 ███··"
  expect cell_name(Point { east: -8, north: 8, up: 0 }) == "A1"
  expect cell_name(Point { east: 8, north: -8, up: 0 }) == "Q17"
}
