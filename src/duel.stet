// The state of a duel, and how a pair of maneuvers changes it.
import random
import ./camera { Shot }
import ./flight { Maneuver, Plane }
import ./grid { Point }
import ./sky { Sky }

// The sun goes around the compass once.
pub const last_turn = 24

// A duel that's over is one past its last turn.
pub type Turn = Int where 1 <= it <= last_turn + 1

pub table Framing | points: Size | title: Str {
  close_up        | 3            | "close-up"
  portrait        | 2            | "portrait"
  long_shot       | 1            | "long shot"
}

pub fn framing(pilot: Point, rival: Point) -> Framing {
  sight = rival.minus(pilot)
  distance_squared = sight.dot(sight)
  if distance_squared <= 3 * 3 { return :close_up }
  if distance_squared <= 6 * 6 { :portrait } else { :long_shot }
}

// What a pilot scores for photographing the rival from here.
pub fn points(sky: Sky, pilot: Plane, rival: Plane) -> Size {
  claim (result > 0) == (camera.shoot(sky, pilot.place(), rival.place()) is :framed(_))

  if camera.shoot(sky, pilot.place(), rival.place()) is not :framed(_) { return 0 }
  framing(pilot.place(), rival.place()).points
}

pub data Pilot { plane: Plane, score: Size = 0 }

// `turn` and `sky` are for the turn that's about to be flown.
pub data Duel { turn: Turn, sky: Sky, player: Pilot, computer: Pilot }
  where player.score + computer.score <= Framing.close_up.points * (turn - 1)

// The planes start head on, with the sun off their wings, and a coin decides who gets which side.
pub fn Duel.start(edit rng: random.Rng) -> Duel {
  west = Pilot { plane: Plane { east: -4, north: 0, altitude: 3, heading: :east, speed: 2 } }
  east = Pilot { plane: Plane { ..west.plane, east: 4, heading: :west } }
  duel = Duel { turn: 1, sky: Sky.scattered(:south, edit rng), player: west, computer: east }
  if rng.below(2) == 0 { duel } else { duel.swapped() }
}

// The same duel, with each pilot in the other's seat.
pub fn Duel.swapped(self) -> Duel { Duel { ..self, player: @computer, computer: @player } }

pub fn Duel.is_over(self) -> Bool { @turn > last_turn }

// Both planes move, then both cameras fire under the sky that the pilots were shown, and only then
// does the weather move on.
pub fn Duel.after(self, by_player: Maneuver, by_computer: Maneuver) -> Duel {
  require not @is_over()
  proved require @player.plane.can_fly(by_player) and @computer.plane.can_fly(by_computer)

  // Where a plane ends up depends on its own maneuver alone.
  claim result.player.plane == @player.plane.after(by_player)
  claim result.computer.plane == @computer.plane.after(by_computer)

  // Each photograph is judged from where both planes end up.
  claim result.player.score
    == @player.score + points(@sky, result.player.plane, result.computer.plane)
  claim result.computer.score
    == @computer.score + points(@sky, result.computer.plane, result.player.plane)

  // At most one pilot scores.
  claim result.player.score == @player.score or result.computer.score == @computer.score
  claim result.turn == @turn + 1 and result.sky == @sky.after(@turn)

  player = @player.plane.after(by_player)
  computer = @computer.plane.after(by_computer)
  Duel {
    turn: @turn + 1,
    sky: @sky.after(@turn),
    player: Pilot { plane: player, score: @player.score + points(@sky, player, computer) },
    computer: Pilot { plane: computer, score: @computer.score + points(@sky, computer, player) },
  }
}

// Neither seat has an edge: if the pilots trade seats and maneuvers, they trade results.
pub proof fn seats_are_alike(duel: Duel, one: Maneuver, other: Maneuver) {
  require not duel.is_over()
  require duel.player.plane.can_fly(one) and duel.computer.plane.can_fly(other)
  claim duel.swapped().after(other, one) == duel.after(one, other).swapped()
}
