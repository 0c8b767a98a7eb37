// A whole duel: a pair of passes under each sun, and the album of the photographs that counted.
import random
import ./camera { Shot }
import ./flight { Maneuver, Plane }
import ./grid { Point }
import ./pass { Framing, Pass, has_the_sun }
import ./seats { Seat, View }
import ./sky { Sky, Sun }

// `maneuver` is what the subject was flying, and `rain` is the nearest rain behind it.
pub data Photo {
  taker: Seat,
  sun: Sun,
  from: Plane,
  subject: Plane,
  maneuver: Maneuver,
  rain: Point,
}

pub fn Photo.framing(self) -> Framing { pass.framing(@from.place(), @subject.place()) }

// One pilot's part in a turn: what it flew, where that took it, and what its camera saw.
pub data Move { maneuver: Maneuver, plane: Plane, shot: Shot }

pub data Turn { first: Move, second: Move, photo: Photo? }

pub fn Turn.move_of(self, seat: Seat) -> Move {
  if seat is :first { @first } else { @second }
}

// What a pair of maneuvers would lead to.
pub fn foresee(now: Pass, by_first: Maneuver, by_second: Maneuver) -> Turn {
  require not now.is_over()
  proved require now.first.plane.can_fly(by_first) and now.second.plane.can_fly(by_second)

  // There's a photograph just when somebody scores, and it's worth what they scored.
  claim now.after(by_first, by_second).first.score
    == now.first.score + points_for(:first, result.photo)
  claim now.after(by_first, by_second).second.score
    == now.second.score + points_for(:second, result.photo)

  // What's reported is what was flown, and what each camera saw under this turn's sky.
  claim is_move_of(now.sky, now.first.plane, by_first, result.second.plane, result.first)
  claim is_move_of(now.sky, now.second.plane, by_second, result.first.plane, result.second)
  claim if result.photo is some(photo) {
    (own, rival) = match photo.taker {
      :first => (result.first, result.second)
      :second => (result.second, result.first)
    }

    photo.sun == now.sky.sun
      and photo.from == own.plane
      and own.shot == :framed(photo.rain)
      and photo.subject == rival.plane
      and photo.maneuver == rival.maneuver
  }

  next = now.after(by_first, by_second)
  first = move(now.sky, by_first, next.first.plane, next.second.plane)
  second = move(now.sky, by_second, next.second.plane, next.first.plane)
  sun = now.sky.sun
  photo = develop(:first, sun, first, second) else develop(:second, sun, second, first)
  Turn { first, second, photo }
}

spec fn is_move_of(sky: Sky, from: Plane, maneuver: Maneuver, rival: Plane, made: Move) -> Bool {
  from.can_fly(maneuver)
    and made.maneuver == maneuver
    and made.plane == from.after(maneuver)
    and made.shot == camera.shoot(sky, made.plane.place(), rival.place())
}

spec fn points_for(seat: Seat, photo: Photo?) -> Int {
  if photo is some(taken) and taken.taker == seat { taken.framing().points } else { 0 }
}

fn move(sky: Sky, maneuver: Maneuver, plane: Plane, rival: Plane) -> Move {
  Move { maneuver, plane, shot: camera.shoot(sky, plane.place(), rival.place()) }
}

fn develop(taker: Seat, sun: Sun, own: Move, rival: Move) -> Photo? {
  :framed(rain) = own.shot else return none
  Photo { taker, sun, from: own.plane, subject: rival.plane, maneuver: rival.maneuver, rain }
}

// Both passes of a pair start alike, but with the seats traded, so luck favors neither pilot.
pub fn schedule(edit rng: random.Rng) -> List<Pass> {
  claim result.size == 6
  claim every pair in 0..3 { result[2 * pair + 1] == result[2 * pair].swapped() }

  morning = Pass.start(:morning, edit rng)
  midday = Pass.start(:midday, edit rng)
  evening = Pass.start(:evening, edit rng)
  [morning, morning.swapped(), midday, midday.swapped(), evening, evening.swapped()]
}

// The seat that starts the pass at this position on the sun's side.
pub fn sunny_seat(at: Int) -> Seat {
  if at % 2 == 0 { :first } else { :second }
}

// What a pilot flies a turn for. To win, its lead from the earlier passes counts too.
pub type Goal = points | win(earlier_lead: Int)

// `passes` has those that are over, then the one being flown, and then those to come.
pub type Duel { pub readonly passes: List<Pass>, pub readonly album: List<Photo> }
  // Every point that a pilot has is for one of its photographs in the album.
  claim @passes.sum(each => each.first.score) == @album.sum(photo => points_for(:first, photo))
  claim @passes.sum(each => each.second.score) == @album.sum(photo => points_for(:second, photo))

pub fn Duel.new(edit rng: random.Rng) -> Duel {
  claim result.passes.size == 6 and result.album.is_empty()
  claim every each in result.passes { each.turn == 1 }

  // Each sun gets a pair of passes. The first seat starts with it, and then the seats are traded.
  claim every pair, sun in [Sun.morning, :midday, :evening] {
    opening = result.passes[2 * pair]
    opening.sky.sun == sun
      and has_the_sun(sun, opening.first, opening.second)
      and result.passes[2 * pair + 1] == opening.swapped()
  }

  claim every at in 0..6 {
    seen = result.seen_from(at, sunny_seat(at))
    has_the_sun(seen.pass.sky.sun, seen.own(), seen.rival())
  }

  Duel { passes: schedule(edit rng), album: [] }
}

// The position of the pass that's being flown, or none if the duel is over.
pub fn Duel.current(self) -> Int? { @passes.find_where(each => not each.is_over()) }

pub fn Duel.seen_from(self, at: Int, seat: Seat) -> View { View { pass: @passes[at], seat } }

pub fn Duel.score(self, seat: Seat) -> Int {
  claim result == @album.sum(photo => points_for(seat, photo))

  @passes.sum(each => if seat is :first { each.first.score } else { each.second.score })
}

// Only the duel's last turn is flown to win.
pub fn Duel.goal(self, at: Int, seat: Seat) -> Goal {
  claim (result is :win(_)) == (at == @passes.size - 1 and @passes[at].turn == pass.last_turn)
  claim if result is :win(earlier_lead) {
    seen = @seen_from(at, seat)
    earlier_lead + seen.own().score - seen.rival().score
      == @album.sum(photo => points_for(seat, photo))
        - @album.sum(photo => points_for(seat.other(), photo))
  }

  now = @seen_from(at, seat)
  if at != @passes.size - 1 or now.pass.turn != pass.last_turn { return :points }
  :win(@score(seat) - @score(seat.other()) - now.lead())
}

pub fn Duel.fly(edit self, at: Int, by_first: Maneuver, by_second: Maneuver) -> Turn {
  proved require @current() == at
  proved require @passes[at].first.plane.can_fly(by_first)
  proved require @passes[at].second.plane.can_fly(by_second)
  claim @passes[at] == (old @passes)[at].after(by_first, by_second)
  claim result == foresee((old @passes)[at], by_first, by_second)

  // The other passes are left alone, and the album only gains this turn's photograph, at its end.
  claim @passes.size == (old @passes).size
  claim every other, each in @passes { other == at or each == (old @passes)[other] }
  claim @album == if result.photo is some(photo) { old @album + [photo] } else { old @album }

  turn = foresee(@passes[at], by_first, by_second)
  @passes[at] = @passes[at].after(by_first, by_second)
  if turn.photo is some(photo) { @album.push(photo) }
  turn
}
