// The one test that decides whether a photograph counts. It takes two places, and can't tell
// which pilot is at which.
import ./flight
import ./grid { Point }
import ./sky { Sky, Sun, chart_width, cloud_base }

// A rainbow is 42 degrees from its middle, and the square of that angle's cosine is 55 percent.
const rim_percent = 55

// `rain` is the first rainy cell that the line of sight crosses beyond the rival. As on the chart,
// it's given at the rival's altitude.
pub type Shot = outside_ring | no_rain | framed(rain: Point)

// The angle between the line of sight and the sunlight is at most the rainbow's.
pub spec fn lies_in_ring(sun: Sun, pilot: Point, rival: Point) -> Bool {
  east = rival.east - pilot.east
  north = rival.north - pilot.north
  up = rival.up - pilot.up
  light = sun.light()
  along = east * light.east + north * light.north + up * light.up
  light_squared = light.east * light.east + light.north * light.north + light.up * light.up
  along > 0 and 100 * along * along >= 55 * (east * east + north * north + up * up) * light_squared
}

pub fn is_in_ring(sun: Sun, pilot: Point, rival: Point) -> Bool {
  claim result == lies_in_ring(sun, pilot, rival)

  sight = rival.minus(pilot)
  light = sun.light()
  along = sight.dot(light)
  along > 0 and 100 * along * along >= rim_percent * sight.dot(sight) * light.dot(light)
}

// A point on the line of sight. It's beyond the rival by `share / whole` of the distance between
// the planes, so it can be anywhere, and not just in the middle of a cell.
pub spec data Beyond { share: Int, whole: Int }

// On one axis, the planes are `offset` apart, and the point is in the cell that's `cells` from the
// rival's. A point on the side between two cells is in the one that the line is entering.
spec fn is_in_cell(offset: Int, point: Beyond, cells: Int) -> Bool {
  from_middle = 2 * (offset * point.share - cells * point.whole)
  -point.whole <= from_middle <= point.whole
    and from_middle != if offset < 0 { -point.whole } else { point.whole }
}

// The point is above the ground and below the clouds.
spec fn is_in_the_air(pilot: Point, rival: Point, point: Beyond) -> Bool {
  0 < rival.up * point.whole + (rival.up - pilot.up) * point.share < 6 * point.whole
}

// The point is in the air over this cell of the chart, which isn't the rival's own.
pub spec fn is_behind(pilot: Point, rival: Point, point: Beyond, cell: Point) -> Bool {
  point.share > 0
    and point.whole > 0
    and (cell.east != rival.east or cell.north != rival.north)
    and is_in_cell(rival.east - pilot.east, point, cell.east - rival.east)
    and is_in_cell(rival.north - pilot.north, point, cell.north - rival.north)
    and is_in_the_air(pilot, rival, point)
}

// The line of sight meets no rain anywhere beyond the rival, however far off.
pub spec fn is_dry_behind(sky: Sky, pilot: Point, rival: Point) -> Bool {
  every point: Beyond, cell: Point {
    not (is_behind(pilot, rival, point, cell) and sky.is_raining(cell))
  }
}

pub fn shoot(sky: Sky, pilot: Point, rival: Point) -> Shot {
  claim (result is :outside_ring) == not lies_in_ring(sky.sun, pilot, rival)

  // The line of sight really does meet the rain that's named, and no rain is overlooked.
  claim if result is :framed(rain) {
    sky.is_raining(rain) and any point: Beyond { is_behind(pilot, rival, point, rain) }
  }

  claim if result is :no_rain and flight.is_inside(rival) { is_dry_behind(sky, pilot, rival) }

  // Rain that's in front of the rival, or only around it, never makes a photograph.
  claim if result is :framed(rain) { rain.minus(rival).dot(rival.minus(pilot)) > 0 }

  // Nor does rain that's above or below the rival, in its own cell of the chart.
  claim if result is :framed(rain) { rain.east != rival.east or rain.north != rival.north }

  if not is_in_ring(sky.sun, pilot, rival) { return :outside_ring }
  if rain_behind(sky, pilot, rival) is some(rain) { :framed(rain) } else { :no_rain }
}

// Follows the line of sight from the rival, through every cell of the chart that it crosses.
fn rain_behind(sky: Sky, pilot: Point, rival: Point) -> Point? {
  require pilot.east != rival.east or pilot.north != rival.north
  claim if result is some(rain) {
    sky.is_raining(rain)
      and rain.minus(rival).dot(rival.minus(pilot)) > 0
      and any point: Beyond { is_behind(pilot, rival, point, rain) }
  }

  claim if result is none and flight.is_inside(rival) { is_dry_behind(sky, pilot, rival) }

  sight = rival.minus(pilot)
  (across, along) = (sight.east.abs(), sight.north.abs())
  var columns = 0, rows = 0
  while columns < chart_width and rows < chart_width {
    invariant columns >= 0 and rows >= 0
    invariant (2 * columns - 1) * along < (2 * rows + 1) * across
    invariant (2 * rows - 1) * across < (2 * columns + 1) * along
    invariant every point: Beyond, cell: Point {
      if flight.is_inside(rival) and is_behind(pilot, rival, point, cell) and sky.is_raining(cell) {
        is_farther(rival, cell, columns, rows)
      }
    }

    // The line leaves a cell by the side that it reaches first, or by both at a corner.
    to_next_column = (2 * columns + 1) * along
    to_next_row = (2 * rows + 1) * across
    (share, whole) = if to_next_column <= to_next_row {
      (2 * columns + 1, 2 * across)
    } else {
      (2 * rows + 1, 2 * along)
    }

    spec side = Beyond { share, whole }
    prove every point: Beyond, cell: Point {
      if is_behind(pilot, rival, point, cell) and is_farther(rival, cell, columns, rows) {
        is_no_later(side, point)
      }
    } by {
      if (cell.east - rival.east).abs() > columns {
        is_past_the_side(sight.east, columns, side, point, cell.east - rival.east)
      } else {
        is_past_the_side(sight.north, rows, side, point, cell.north - rival.north)
      }
    }

    if to_next_column <= to_next_row { columns += 1 }
    if to_next_row <= to_next_column { rows += 1 }
    if not (0 < rival.up * whole + sight.up * share < cloud_base * whole) {
      prove every point: Beyond {
        if flight.is_inside(rival) and point.whole > 0 and is_no_later(side, point) {
          not is_in_the_air(pilot, rival, point)
        }
      } by {
        never_comes_back(pilot, rival, side, point)
      }

      return none
    }

    next = Point {
      east: rival.east + columns * sight.east.sign(),
      north: rival.north + rows * sight.north.sign(),
      up: rival.up,
    }

    prove is_behind(pilot, rival, side, next)
    if sky.is_raining(next) { return next }

    prove every point: Beyond, cell: Point {
      if is_behind(pilot, rival, point, cell) and is_no_later(side, point) {
        is_farther(rival, cell, columns, rows)
          or (cell.east == next.east and cell.north == next.north)
      }
    } by {
      never_turns_back(sight.east, side, next.east - rival.east, point, cell.east - rival.east)
      never_turns_back(sight.north, side, next.north - rival.north, point, cell.north - rival.north)
    }
  }

  none
}

// The cell is past the one that's so many columns and rows from the rival's.
spec fn is_farther(rival: Point, cell: Point, columns: Int, rows: Int) -> Bool {
  across = (cell.east - rival.east).abs()
  along = (cell.north - rival.north).abs()
  across >= columns and along >= rows and across + along > columns + rows
}

spec fn is_no_later(one: Beyond, other: Beyond) -> Bool {
  one.share * other.whole <= other.share * one.whole
}

// The line can't be more than `passed` cells from the rival until it has reached that cell's side.
proof fn is_past_the_side(offset: Int, passed: Int, side: Beyond, point: Beyond, cells: Int) {
  require passed >= 0 and side.share > 0 and side.whole > 0 and point.share > 0 and point.whole > 0
  require 2 * offset.abs() * side.share <= (2 * passed + 1) * side.whole
  require is_in_cell(offset, point, cells) and cells.abs() > passed
  claim is_no_later(side, point)
}

// A later point is in the same cell, or a farther one.
proof fn never_turns_back(offset: Int, first: Beyond, near: Int, later: Beyond, far: Int) {
  require first.share > 0 and first.whole > 0 and later.whole > 0 and is_no_later(first, later)
  require is_in_cell(offset, first, near) and is_in_cell(offset, later, far)
  claim far == near or far.abs() > near.abs()
}

// A line that has met the ground or the clouds doesn't come back out.
proof fn never_comes_back(pilot: Point, rival: Point, first: Beyond, later: Beyond) {
  require 0 < rival.up < 6 and not is_in_the_air(pilot, rival, first)
  require first.share > 0 and first.whole > 0 and later.whole > 0 and is_no_later(first, later)
  claim not is_in_the_air(pilot, rival, later)
}

// A pilot who has the rival in the ring is safe from the rival's camera.
pub proof fn only_one_is_framed(sun: Sun, one: Point, other: Point) {
  claim not (lies_in_ring(sun, one, other) and lies_in_ring(sun, other, one))
}

// The ring goes wherever its pilot goes: only the offset between the planes matters.
pub proof fn ring_moves_with_pilot(sun: Sun, a: Point, b: Point, c: Point, d: Point) {
  require b.minus(a) == d.minus(c)
  claim lies_in_ring(sun, a, b) == lies_in_ring(sun, c, d)
}
