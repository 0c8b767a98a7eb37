// The planes, and the maneuvers that they can fly.
import ./grid { Heading, Point }

// The planes stay in a box that reaches this many cells each way from the middle of the chart.
pub const box_reach = 5
pub const ceiling = 5

pub type Speed = Int where 1 <= it <= 3
pub type Altitude = Int where 1 <= it <= ceiling
pub type BoxOffset = Int where -box_reach <= it <= box_reach

// `turn` is in eighths of a circle, clockwise. `slowest` and `fastest` are the entry speeds.
pub table Maneuver | key: Str | title: Str      | turn: Int | rise: Int | slowest: Int | fastest: Int {
  straight         | "s"      | "straight"      | 0         | 0         | 1            | 3
  throttle         | "f"      | "full throttle" | 0         | 0         | 1            | 2
  left             | "l"      | "left"          | -1        | 0         | 1            | 3
  right            | "r"      | "right"         | 1         | 0         | 1            | 3
  hard_left        | "hl"     | "hard left"     | -2        | 0         | 1            | 2
  hard_right       | "hr"     | "hard right"    | 2         | 0         | 1            | 2
  climb            | "c"      | "climb"         | 0         | 1         | 2            | 3
  climb_left       | "cl"     | "climb left"    | -1        | 1         | 2            | 3
  climb_right      | "cr"     | "climb right"   | 1         | 1         | 2            | 3
  dive             | "d"      | "dive"          | 0         | -1        | 1            | 2
  dive_left        | "dl"     | "dive left"     | -1        | -1        | 1            | 2
  dive_right       | "dr"     | "dive right"    | 1         | -1        | 1            | 2
  half_loop        | "o"      | "half loop"     | 4         | 1         | 3            | 3
  wingover         | "w"      | "wingover"      | 4         | 0         | 1            | 3
}

// Height is bought with speed, and speed with height.
fn Maneuver.exit_speed(self, entry_speed: Speed) -> Int {
  match self {
    :throttle => entry_speed + 1
    :wingover => 1
    else => entry_speed - @rise
  }
}

pub data Plane {
  east: BoxOffset,
  north: BoxOffset,
  altitude: Altitude,
  heading: Heading,
  speed: Speed,
} where is_in_box(east - heading.eastward, north - heading.northward)  // It has just flown from there.

pub fn is_in_box(east: Int, north: Int) -> Bool {
  -box_reach <= east <= box_reach and -box_reach <= north <= box_reach
}

pub fn Plane.place(self) -> Point { Point { east: @east, north: @north, up: @altitude } }

pub table Refusal | text: Str {
  too_slow        | "you're too slow"
  too_fast        | "you're too fast"
  too_low         | "you're too low"
  too_high        | "you're at the ceiling"
  out_of_box      | "it would leave the box"
}

// A maneuver turns first, and then flies as many cells as the speed that it ends with.
fn Plane.destination(self, maneuver: Maneuver) -> Point {
  heading = @heading.turned(maneuver.turn)
  cells = maneuver.exit_speed(@speed)
  Point {
    east: @east + heading.eastward * cells,
    north: @north + heading.northward * cells,
    up: @altitude + maneuver.rise,
  }
}

pub spec fn is_inside(place: Point) -> Bool {
  -5 <= place.east <= 5 and -5 <= place.north <= 5 and 1 <= place.up <= 5
}

// Returns the reason that the plane can't fly this maneuver, or none if it can.
pub fn Plane.refusal(self, maneuver: Maneuver) -> Refusal? {
  // A maneuver is refused only for the plane's speed, or for where it would end.
  claim (result is none)
    == (maneuver.slowest <= @speed <= maneuver.fastest and is_inside(@destination(maneuver)))

  if @speed < maneuver.slowest { return :too_slow }
  if @speed > maneuver.fastest { return :too_fast }

  to = @destination(maneuver)
  if to.up < 1 { return :too_low }
  if to.up > ceiling { return :too_high }
  if not is_in_box(to.east, to.north) { return :out_of_box }
  none
}

pub fn Plane.can_fly(self, maneuver: Maneuver) -> Bool { @refusal(maneuver) is none }

pub fn Plane.options(self) -> List<Maneuver> {
  claim every maneuver: Maneuver { result.has(maneuver) == @can_fly(maneuver) }

  // No pilot is ever cornered.
  claim result.has(:wingover)

  Maneuver.all.filter(maneuver => @can_fly(maneuver))
}

pub fn Plane.after(self, maneuver: Maneuver) -> Plane {
  proved require @can_fly(maneuver)

  // A maneuver that's allowed never stalls, overspeeds, crashes or leaves the box.
  claim never panics

  // Nobody can hover.
  claim result.east != @east or result.north != @north

  to = @destination(maneuver)
  Plane {
    east: to.east,
    north: to.north,
    altitude: to.up,
    heading: @heading.turned(maneuver.turn),
    speed: maneuver.exit_speed(@speed),
  }
}
