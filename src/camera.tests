import ./flight { Plane }
import ./sky { Shower }

fn at(east: Int, north: Int, up: Int) -> Point { Point { east, north, up } }

// The sun is in the south, so rings face north. The rain covers the 3 by 3 cells around a center.
fn rain_around(east: sky.ChartOffset, north: sky.ChartOffset) -> Sky {
  Sky { sun: :midday, wind: :east, showers: [Shower { east, north, radius: 1 }] }
}

test "a rival in the ring with rain behind it is framed" {
  expect shoot(rain_around(0, 6), at(0, 0, 3), at(0, 2, 3)) == :framed(at(0, 5, 3))
}

test "the backdrop is the nearest rain, however far off that is" {
  expect shoot(rain_around(0, 7), at(0, -5, 3), at(0, -4, 3)) == :framed(at(0, 6, 3))

  // Only the edge of this shower, which has drifted around the chart, is behind the rival.
  expect shoot(rain_around(0, -8), at(0, -5, 3), at(0, -4, 3)) == :framed(at(0, 8, 3))
}

test "a line of sight that only touches the corner of a shower has missed it" {
  side = each(-1, 1)
  (pilot, rival) = (at(-side, -3, 3), at(0, 0, 3))
  expect shoot(rain_around(-side, 3), pilot, rival) == :no_rain
  expect shoot(rain_around(2 * side, 0), pilot, rival) == :no_rain
  expect shoot(rain_around(2 * side, 3), pilot, rival) == :framed(at(side, 2, 3))
}

test "rain in front of the rival, or off to one side, doesn't count" {
  expect shoot(rain_around(0, 1), at(0, -2, 3), at(0, 4, 3)) == :no_rain
  expect shoot(rain_around(2, 6), at(0, 0, 3), at(0, 2, 3)) == :no_rain
}

test "a rival at the far edge of a shower has none of it behind" {
  expect shoot(rain_around(0, 3), at(0, 0, 3), at(0, 4, 3)) == :no_rain
}

test "the line of sight can meet the ground or the clouds before the rain" {
  expect shoot(rain_around(0, 7), at(0, 0, 3), at(0, 2, 1)) == :no_rain
  expect shoot(rain_around(0, 7), at(0, -3, 4), at(0, 0, 5)) == :no_rain
}

test "rain counts even if the line of sight only crosses part of its cell" {
  side = each(-1, 1)

  // The line leaves the rival's cell into the shower's corner, and crosses half of that cell.
  expect shoot(rain_around(-side, 4), at(-2 * side, -2, 3), at(0, 2, 3)) == :framed(at(0, 3, 3))
}

test "rain doesn't count if the line of sight has only just met the ground or the clouds" {
  // These reach the shower at altitudes of about -0.07 and 6.17.
  expect shoot(rain_around(0, 6), at(0, -5, 4), at(0, 2, 1)) == :no_rain
  expect shoot(rain_around(0, 5), at(0, -3, 4), at(0, 0, 5)) == :no_rain
}

test "a rival toward the sun, overhead or in the same cell is outside the ring" {
  rival = each(at(0, -2, 3), at(0, 0, 5), at(0, 0, 1), at(0, 0, 3))
  expect shoot(rain_around(0, -5), at(0, 0, 3), rival) == :outside_ring
}

test "the whole-number ring is a real rainbow's, for every offset in the box" {
  for sun in Sun.all {
    light = sun.light()
    for east in -10..=10 {
      for north in -10..=10 {
        for up in -4..=4 {
          sight = at(east, north, up)
          if sight == at(0, 0, 0) { continue }
          lengths = (F64(sight.dot(sight)) * F64(light.dot(light))).sqrt()
          cosine = F64(sight.dot(light)) / lengths
          if cosine > 42.0.to_radians().cos() { expect is_in_ring(sun, at(0, 0, 0), sight) }
          if cosine < 42.2.to_radians().cos() { expect not is_in_ring(sun, at(0, 0, 0), sight) }
        }
      }
    }
  }
}

// Creeps along the line of sight in floats, to well past the edge of the chart. Each stride is
// short enough to land once between any two sides of cells, or a side and the ground or the clouds.
fn model_backdrop(sky: Sky, pilot: Point, rival: Point) -> Point? {
  sight = rival.minus(pilot)
  strides = 2 * max(sight.east.abs(), 1) * max(sight.north.abs(), 1) * max(sight.up.abs(), 1)
  for stride in 0..strides * 20 / max(sight.east.abs(), sight.north.abs()) {
    beyond = (F64(stride) + 0.5) / F64(strides)
    altitude = F64(rival.up) + beyond * F64(sight.up)
    moved = [sight.east, sight.north].map(offset => {
      (beyond * F64(offset)).round().to_int() else panic("the offset is small")
    })

    cell = at(rival.east + moved[0], rival.north + moved[1], rival.up)
    if cell != rival and 0.0 < altitude < 6.0 and sky.is_raining(cell) { return cell }
  }

  none
}

test "the backdrop is the one that a plain model finds" (sky: Sky, a: Plane, b: Plane) {
  for sun in Sun.all {
    shot = shoot(Sky { ..sky, sun }, a.place(), b.place())
    if shot is :outside_ring { continue }
    backdrop = model_backdrop(sky, a.place(), b.place())
    expect shot == if backdrop is some(rain) { :framed(rain) } else { :no_rain }
  }
}
