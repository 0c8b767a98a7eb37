// One pass through the box, and how a pair of maneuvers changes it.
import random
import ./camera { Shot }
import ./flight { Maneuver, Plane }
import ./grid { Point }
import ./sky { Sky, Sun }

// Passes are short, because good pilots soon reach the sun's side of the box, where both are safe.
pub const last_turn = 4

// A pass that's over is one past its last turn.
pub type TurnNumber = Int where 1 <= it <= last_turn + 1

pub table Framing | points: Size | title: Str {
  close_up        | 3            | "close-up"
  portrait        | 2            | "portrait"
  long_shot       | 1            | "long shot"
}

spec fn is_within(cells: Int, one: Point, other: Point) -> Bool {
  east = one.east - other.east
  north = one.north - other.north
  up = one.up - other.up
  east * east + north * north + up * up <= cells * cells
}

pub fn framing(pilot: Point, rival: Point) -> Framing {
  claim result.points
    == if is_within(3, pilot, rival) { 3 } else if is_within(6, pilot, rival) { 2 } else { 1 }

  sight = rival.minus(pilot)
  distance_squared = sight.dot(sight)
  if distance_squared <= 3 * 3 { return :close_up }
  if distance_squared <= 6 * 6 { :portrait } else { :long_shot }
}

// What a pilot scores for photographing the rival from here.
pub fn points(sky: Sky, pilot: Plane, rival: Plane) -> Size {
  claim (result > 0) == (camera.shoot(sky, pilot.place(), rival.place()) is :framed(_))
  claim result == 0 or result == framing(pilot.place(), rival.place()).points

  if camera.shoot(sky, pilot.place(), rival.place()) is not :framed(_) { return 0 }
  framing(pilot.place(), rival.place()).points
}

pub data Pilot { plane: Plane, score: Size = 0 }

// `turn` and `sky` are for the turn that's about to be flown.
pub data Pass { turn: TurnNumber, sky: Sky, first: Pilot, second: Pilot }
  where first.score + second.score <= Framing.close_up.points * (turn - 1)

// The pilot has the sun at its back, and the rival ahead in its ring.
pub spec fn has_the_sun(sun: Sun, pilot: Pilot, rival: Pilot) -> Bool {
  camera.lies_in_ring(sun, pilot.plane.place(), rival.plane.place())
}

// Sets up a pass in which the first seat has the sun's side, and so the better chances.
pub fn Pass.start(sun: Sun, edit rng: random.Rng) -> Pass {
  claim result.turn == 1 and result.sky.sun == sun
  claim has_the_sun(sun, result.first, result.second)

  sky = Sky.showery(sun, edit rng)
  first = Pilot { plane: enter(sun, -3, edit rng) }
  Pass { turn: 1, sky, first, second: Pilot { plane: enter(sun, 2, edit rng) } }
}

// A plane enters across the light or away from the sun, so that it can't simply dash to safety.
fn enter(sun: Sun, downsun: Int, edit rng: random.Rng) -> Plane {
  (east, north) = sun.away.cell(downsun, rng.between(-1, 1))
  Plane { east, north, altitude: 3, heading: sun.away.turned(rng.between(-2, 2)), speed: 2 }
}

// The same pass, with each pilot in the other's seat.
pub fn Pass.swapped(self) -> Pass { Pass { ..self, first: @second, second: @first } }

pub fn Pass.is_over(self) -> Bool { @turn > last_turn }

// Both planes move, then both cameras fire under the sky that the pilots were shown, and only then
// does the weather move on.
pub fn Pass.after(self, by_first: Maneuver, by_second: Maneuver) -> Pass {
  require not @is_over()
  proved require @first.plane.can_fly(by_first) and @second.plane.can_fly(by_second)

  // Where a plane ends up depends on its own maneuver alone.
  claim result.first.plane == @first.plane.after(by_first)
  claim result.second.plane == @second.plane.after(by_second)

  // Each photograph is judged from where both planes end up.
  claim result.first.score == @first.score + points(@sky, result.first.plane, result.second.plane)
  claim result.second.score == @second.score + points(@sky, result.second.plane, result.first.plane)

  // At most one pilot scores.
  claim result.first.score == @first.score or result.second.score == @second.score
  claim result.turn == @turn + 1 and result.sky == @sky.drifted()

  first = @first.plane.after(by_first)
  second = @second.plane.after(by_second)
  Pass {
    turn: @turn + 1,
    sky: @sky.drifted(),
    first: Pilot { plane: first, score: @first.score + points(@sky, first, second) },
    second: Pilot { plane: second, score: @second.score + points(@sky, second, first) },
  }
}

// Neither seat has an edge: if the pilots trade seats and maneuvers, they trade results.
pub proof fn seats_are_alike(pass: Pass, one: Maneuver, other: Maneuver) {
  require not pass.is_over()
  require pass.first.plane.can_fly(one) and pass.second.plane.can_fly(other)
  claim pass.swapped().after(other, one) == pass.after(one, other).swapped()
}
