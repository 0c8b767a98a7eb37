// The one test that decides whether a photograph counts. It takes two places, and can't tell
// which pilot is at which.
import ./flight { Plane }
import ./grid { Point }
import ./sky { Sky, Sun, chart_width }

// A rainbow is 42 degrees from its middle, and the square of that angle's cosine is 55 percent.
const rim_percent = 55

// `rain` is the nearest rain on the line of sight, beyond the rival.
pub type Shot = outside_ring | no_rain | framed(rain: Point)

// The angle between the line of sight and the sunlight is at most the rainbow's.
pub spec fn lies_in_ring(sun: Sun, pilot: Point, rival: Point) -> Bool {
  east = rival.east - pilot.east
  north = rival.north - pilot.north
  up = rival.up - pilot.up
  light = sun.light()
  along = east * light.east + north * light.north + up * light.up
  light_squared = light.east * light.east + light.north * light.north + light.up * light.up
  along > 0 and 100 * along * along >= 55 * (east * east + north * north + up * up) * light_squared
}

pub fn is_in_ring(sun: Sun, pilot: Point, rival: Point) -> Bool {
  claim result == lies_in_ring(sun, pilot, rival)

  sight = rival.minus(pilot)
  light = sun.light()
  along = sight.dot(light)
  along > 0 and 100 * along * along >= rim_percent * sight.dot(sight) * light.dot(light)
}

// How far the line of sight moves along one axis while it moves `steps` cells along its longest.
// Halves are rounded away from zero, so that no direction is favored.
fn travel(offset: Int, longest: Int, steps: Int) -> Int {
  require longest >= 1 and steps >= 1
  claim (2 * (result * longest - offset * steps)).abs() <= longest
  claim result * offset >= 0
  claim if offset.abs() == longest { result * offset > 0 }

  cells = (2 * offset.abs() * steps + longest) / (2 * longest)
  if offset < 0 { -cells } else { cells }
}

// The line from the pilot through the rival passes through this cell, or along its side, once it
// has gone `steps` cells beyond the rival on the axis where it moves fastest.
pub spec fn is_on_sight_line(pilot: Point, rival: Point, steps: Int, cell: Point) -> Bool {
  east = rival.east - pilot.east
  north = rival.north - pilot.north
  up = rival.up - pilot.up
  longest = max(east.abs(), max(north.abs(), up.abs()))
  2 * ((cell.east - rival.east) * longest - east * steps).abs() <= longest
    and 2 * ((cell.north - rival.north) * longest - north * steps).abs() <= longest
    and 2 * ((cell.up - rival.up) * longest - up * steps).abs() <= longest
}

// The cell that the line of sight passes through, `steps` cells beyond the rival.
pub fn cell_behind(pilot: Point, rival: Point, steps: Int) -> Point {
  require pilot != rival and steps >= 1
  claim result.minus(rival).dot(rival.minus(pilot)) > 0
  claim is_on_sight_line(pilot, rival, steps, result)

  sight = rival.minus(pilot)
  longest = max(sight.east.abs(), max(sight.north.abs(), sight.up.abs()))
  Point {
    east: rival.east + travel(sight.east, longest, steps),
    north: rival.north + travel(sight.north, longest, steps),
    up: rival.up + travel(sight.up, longest, steps),
  }
}

// A point on the line of sight. It's beyond the rival by `share / whole` of the distance between
// the planes, so it can be anywhere, and not just in the middle of a cell.
pub spec data Beyond { share: Int, whole: Int }

// On one axis, the planes are `offset` apart, and the point is in the cell that's `cells` from the
// rival's. A point on the side between two cells is in the one that the line is entering.
spec fn is_in_cell(offset: Int, point: Beyond, cells: Int) -> Bool {
  from_middle = 2 * (offset * point.share - cells * point.whole)
  -point.whole <= from_middle <= point.whole
    and from_middle != if offset < 0 { -point.whole } else { point.whole }
}

// The point is over this cell of the chart, which isn't the rival's own. It's above the ground and
// below the clouds.
pub spec fn is_behind(pilot: Point, rival: Point, point: Beyond, cell: Point) -> Bool {
  point.share > 0
    and point.whole > 0
    and (cell.east != rival.east or cell.north != rival.north)
    and is_in_cell(rival.east - pilot.east, point, cell.east - rival.east)
    and is_in_cell(rival.north - pilot.north, point, cell.north - rival.north)
    and 0 < rival.up * point.whole + (rival.up - pilot.up) * point.share < 6 * point.whole
}

// Wherever the line of sight meets rain, and however far off, the photograph counts.
pub proof fn no_rain_is_overlooked(
  sky: Sky,
  pilot: Plane,
  rival: Plane,
  point: Beyond,
  cell: Point,
) {
  require lies_in_ring(sky.sun, pilot.place(), rival.place())
  require is_behind(pilot.place(), rival.place(), point, cell) and sky.is_raining(cell)
  claim shoot(sky, pilot.place(), rival.place()) is :framed(_)
}

pub fn shoot(sky: Sky, pilot: Point, rival: Point) -> Shot {
  // The line of sight really does meet the rain that's named.
  claim if result is :framed(rain) {
    any point: Beyond { is_behind(pilot, rival, point, rain) }
  }

  claim (result is :outside_ring) == not lies_in_ring(sky.sun, pilot, rival)
  claim (result is :framed(_))
    == (lies_in_ring(sky.sun, pilot, rival)
      and any steps in 1..=chart_width { sky.is_raining(cell_behind(pilot, rival, steps)) })

  // Rain that's in front of the rival, or only around it, never makes a photograph.
  claim if result is :framed(rain) {
    sky.is_raining(rain) and rain.minus(rival).dot(rival.minus(pilot)) > 0
  }

  // Nor does rain that's above or below the rival, in its own cell of the chart.
  claim if result is :framed(rain) { rain.east != rival.east or rain.north != rival.north }

  if not is_in_ring(sky.sun, pilot, rival) { return :outside_ring }
  for steps in 1..=chart_width {
    cell = cell_behind(pilot, rival, steps)
    proof leaves_the_rivals_cell(sky.sun, pilot, rival, steps, cell)
    if sky.is_raining(cell) { return :framed(cell) }
  }

  :no_rain
}

// No line of sight in the ring is steep enough to stay in the rival's cell of the chart.
proof fn leaves_the_rivals_cell(sun: Sun, pilot: Point, rival: Point, steps: Int, cell: Point) {
  require lies_in_ring(sun, pilot, rival) and steps >= 1
  require is_on_sight_line(pilot, rival, steps, cell)
  claim cell.east != rival.east or cell.north != rival.north

  east = rival.east - pilot.east
  north = rival.north - pilot.north
  up = rival.up - pilot.up
  match sun {
    :morning => is_never_steep(-east, north, up)
    :midday => is_never_steep(north, east, up)
    :evening => is_never_steep(east, north, up)
  }
}

// The ring's test, for an offset that's measured along the sunlight and across it.
proof fn is_never_steep(ahead: Int, aside: Int, up: Int) {
  require 3 * ahead - up > 0
  require 100 * (3 * ahead - up) * (3 * ahead - up)
    >= 550 * (ahead * ahead + aside * aside + up * up)
  claim up.abs() < 2 * ahead
}

// The camera has no range: by the time `shoot` stops looking, there's no more rain to be found.
pub proof fn no_rain_is_out_of_reach(
  sky: Sky,
  pilot: Plane,
  rival: Plane,
  steps: Int,
  cell: Point,
) {
  require pilot.place() != rival.place() and steps > chart_width
  require is_on_sight_line(pilot.place(), rival.place(), steps, cell)
  claim not sky.is_raining(cell)
}

// A pilot who has the rival in the ring is safe from the rival's camera.
pub proof fn only_one_is_framed(sun: Sun, one: Point, other: Point) {
  claim not (lies_in_ring(sun, one, other) and lies_in_ring(sun, other, one))
}

// The ring goes wherever its pilot goes: only the offset between the planes matters.
pub proof fn ring_moves_with_pilot(sun: Sun, a: Point, b: Point, c: Point, d: Point) {
  require b.minus(a) == d.minus(c)
  claim lies_in_ring(sun, a, b) == lies_in_ring(sun, c, d)
}
