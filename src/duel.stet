// A whole duel: a pair of passes under each sun, and the album of the photographs that counted.
import random
import ./camera { Shot }
import ./flight { Maneuver, Plane }
import ./grid { Point }
import ./pass { Framing, Pass }
import ./sky { Sky, Sun }

pub type Seat = player | computer

// `maneuver` is what the subject was flying, and `rain` is the nearest rain behind it.
pub data Photo {
  taker: Seat,
  sun: Sun,
  from: Plane,
  subject: Plane,
  maneuver: Maneuver,
  rain: Point,
}

pub fn Photo.framing(self) -> Framing { pass.framing(@from.place(), @subject.place()) }

// One pilot's part in a turn: what it flew, where that took it, and what its camera saw.
pub data Move { maneuver: Maneuver, plane: Plane, shot: Shot }

pub data Turn { player: Move, computer: Move, photo: Photo? }

// What a pair of maneuvers would lead to.
pub fn foresee(now: Pass, by_player: Maneuver, by_computer: Maneuver) -> Turn {
  require not now.is_over()
  proved require now.player.plane.can_fly(by_player) and now.computer.plane.can_fly(by_computer)

  // There's a photograph just when somebody scores, and it's worth what they scored.
  claim now.after(by_player, by_computer).player.score
    == now.player.score + points_for(:player, result.photo)
  claim now.after(by_player, by_computer).computer.score
    == now.computer.score + points_for(:computer, result.photo)

  next = now.after(by_player, by_computer)
  player = move(now.sky, by_player, next.player.plane, next.computer.plane)
  computer = move(now.sky, by_computer, next.computer.plane, next.player.plane)
  sun = now.sky.sun
  photo = develop(:player, sun, player, computer) else develop(:computer, sun, computer, player)
  Turn { player, computer, photo }
}

spec fn points_for(seat: Seat, photo: Photo?) -> Int {
  if photo is some(taken) and taken.taker == seat { taken.framing().points } else { 0 }
}

fn move(sky: Sky, maneuver: Maneuver, plane: Plane, rival: Plane) -> Move {
  Move { maneuver, plane, shot: camera.shoot(sky, plane.place(), rival.place()) }
}

fn develop(taker: Seat, sun: Sun, own: Move, rival: Move) -> Photo? {
  :framed(rain) = own.shot else return none
  Photo { taker, sun, from: own.plane, subject: rival.plane, maneuver: rival.maneuver, rain }
}

// Both passes of a pair start alike, but with the seats traded, so luck favors neither pilot.
pub fn schedule(edit rng: random.Rng) -> List<Pass> {
  claim result.size == 6
  claim every pair in 0..3 { result[2 * pair + 1] == result[2 * pair].swapped() }

  morning = Pass.start(:morning, edit rng)
  midday = Pass.start(:midday, edit rng)
  evening = Pass.start(:evening, edit rng)
  [morning, morning.swapped(), midday, midday.swapped(), evening, evening.swapped()]
}

// `passes` has those that are over, then the one being flown, and then those to come.
pub type Duel { pub readonly passes: List<Pass>, pub readonly album: List<Photo> }

pub fn Duel.new(edit rng: random.Rng) -> Duel { Duel { passes: schedule(edit rng), album: [] } }

// The position of the pass that's being flown, or none if the duel is over.
pub fn Duel.current(self) -> Int? { @passes.find_where(each => not each.is_over()) }

pub fn Duel.score(self, seat: Seat) -> Int {
  @passes.sum(each => if seat is :player { each.player.score } else { each.computer.score })
}

pub fn Duel.fly(edit self, at: Int, by_player: Maneuver, by_computer: Maneuver) -> Turn {
  proved require @current() == at
  proved require @passes[at].player.plane.can_fly(by_player)
  proved require @passes[at].computer.plane.can_fly(by_computer)
  claim @passes[at] == (old @passes)[at].after(by_player, by_computer)
  claim result == foresee((old @passes)[at], by_player, by_computer)

  turn = foresee(@passes[at], by_player, by_computer)
  @passes[at] = @passes[at].after(by_player, by_computer)
  if turn.photo is some(photo) { @album.push(photo) }
  turn
}
