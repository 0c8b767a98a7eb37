import ./grid { Point }
import ./pass
import ./sky

fn points_from(cells: Int) -> Int {
  pass.framing(Point { east: 0, north: 0, up: 3 }, Point { east: 0, north: cells, up: 3 }).points
}

test "the numbers in the help are the ones that the game uses" {
  page = help().words().list().join(" ")
  expect page.contains("at altitude 1 to {flight.ceiling}.")
  expect page.contains("the clouds at altitude {sky.cloud_base}.")

  distances = List.filled_by(10, index => index + 1)
  near = distances.count(cells => points_from(cells) == 3)
  middle = distances.count(cells => points_from(cells) >= 2)
  expect page.contains(
    "3 points from within {near} cells, 2 from within {middle}, and otherwise 1."
  )
}

test "the help says that rain in the rival's own cell doesn't count" {
  page = help().words().list().join(" ")
  expect page.contains("Rain in the rival's own cell isn't behind it, and doesn't count.")
}
