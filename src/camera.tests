import ./sky { Shower }

fn at(east: Int, north: Int, up: Int) -> Point { Point { east, north, up } }

// The sun is in the south, so rings face north. The rain covers the 3 by 3 cells around a center.
fn rain_around(east: sky.ChartOffset, north: sky.ChartOffset) -> Sky {
  Sky { sun: :midday, wind: :east, showers: [Shower { east, north, radius: 1 }] }
}

test "a rival in the ring with rain behind it is framed" {
  expect shoot(rain_around(0, 6), at(0, 0, 3), at(0, 2, 3)) == :framed(at(0, 5, 3))
}

test "the backdrop is the nearest rain, however far off that is" {
  expect shoot(rain_around(0, 7), at(0, -5, 3), at(0, -4, 3)) == :framed(at(0, 6, 3))

  // Only the edge of this shower, which has drifted around the chart, is behind the rival.
  expect shoot(rain_around(0, -8), at(0, -5, 3), at(0, -4, 3)) == :framed(at(0, 8, 3))
}

test "a line of sight that runs between two cells takes the outer one, on either side" {
  side = each(-1, 1)
  expect cell_behind(at(0, 0, 3), at(side, 2, 3), 1) == at(2 * side, 3, 3)
}

test "rain in front of the rival, or off to one side, doesn't count" {
  expect shoot(rain_around(0, 1), at(0, -2, 3), at(0, 4, 3)) == :no_rain
  expect shoot(rain_around(2, 6), at(0, 0, 3), at(0, 2, 3)) == :no_rain
}

test "a rival at the far edge of a shower has none of it behind" {
  expect shoot(rain_around(0, 3), at(0, 0, 3), at(0, 4, 3)) == :no_rain
}

test "the line of sight can meet the ground or the clouds before the rain" {
  expect shoot(rain_around(0, 7), at(0, 0, 3), at(0, 2, 1)) == :no_rain
  expect shoot(rain_around(0, 7), at(0, -3, 4), at(0, 0, 5)) == :no_rain
}

test "rain counts even if the line of sight only crosses part of its cell" {
  side = each(-1, 1)

  // The line leaves the rival's cell into the shower's corner, and crosses half of that cell.
  expect shoot(rain_around(-side, 4), at(-2 * side, -2, 3), at(0, 2, 3)) == :framed(at(0, 3, 3))
}

test "rain doesn't count if the line of sight has only just met the ground or the clouds" {
  // These reach the shower at altitudes of about -0.07 and 6.17.
  expect shoot(rain_around(0, 6), at(0, -5, 4), at(0, 2, 1)) == :no_rain
  expect shoot(rain_around(0, 5), at(0, -3, 4), at(0, 0, 5)) == :no_rain
}

test "a rival toward the sun, overhead or in the same cell is outside the ring" {
  rival = each(at(0, -2, 3), at(0, 0, 5), at(0, 0, 1), at(0, 0, 3))
  expect shoot(rain_around(0, -5), at(0, 0, 3), rival) == :outside_ring
}

test "the whole-number ring is a real rainbow's, for every offset in the box" {
  for sun in Sun.all {
    light = sun.light()
    for east in -10..=10 {
      for north in -10..=10 {
        for up in -4..=4 {
          sight = at(east, north, up)
          if sight == at(0, 0, 0) { continue }
          lengths = (F64(sight.dot(sight)) * F64(light.dot(light))).sqrt()
          cosine = F64(sight.dot(light)) / lengths
          if cosine > 42.0.to_radians().cos() { expect is_in_ring(sun, at(0, 0, 0), sight) }
          if cosine < 42.2.to_radians().cos() { expect not is_in_ring(sun, at(0, 0, 0), sight) }
        }
      }
    }
  }
}

// Follows the line of sight in floats, much farther than the chart reaches.
fn model_has_rain_behind(sky: Sky, pilot: Point, rival: Point) -> Bool {
  from = [pilot.east, pilot.north, pilot.up]
  to = [rival.east, rival.north, rival.up]
  longest = [0, 1, 2].map(axis => (to[axis] - from[axis]).abs()).max() else panic("three axes")
  for steps in 1..60 {
    cell = [0, 1, 2].map(axis => {
      offset = F64((to[axis] - from[axis]) * steps) / F64(longest)
      to[axis] + (offset.round().to_int() else panic("the offset is small"))
    })

    if sky.is_raining(at(cell[0], cell[1], cell[2])) { return true }
  }

  false
}

test "rain is behind the rival just when a plain model says so" (sky: Sky, a: Plane, b: Plane) {
  for sun in Sun.all {
    shot = shoot(Sky { ..sky, sun }, a.place(), b.place())
    if shot is not :outside_ring {
      expect (shot is :framed(_)) == model_has_rain_behind(sky, a.place(), b.place())
    }
  }
}
