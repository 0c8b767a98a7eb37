import ./flight { Plane }
import ./pass { Pass, Pilot, TurnNumber }
import ./seats { Seat }

test "a hint can be flown, wherever the planes are" (
  first: Plane,
  second: Plane,
  seat: Seat,
  turn: TurnNumber,
  seed: u64,
) {
  var rng = random.new(seed), adviser = Adviser(seed)
  now = Pass {
    ..Pass.start(:midday, edit rng),
    turn: min(turn, pass.last_turn),
    first: Pilot { plane: first },
    second: Pilot { plane: second },
  }

  asker = if seat is :first { first } else { second }
  expect asker.options().has(adviser.hint(View { pass: now, seat }, :points))
}

test "hints are the picks that the ace would make in my place, one fresh draw after another" {
  var rng = random.new(8), adviser = Adviser(8)
  start = Pass.start(:morning, edit rng)
  mine = View { pass: start, seat: :first }
  aces = View { pass: start.swapped(), seat: :second }
  var same_luck = copy adviser.rng
  picks = List.filled_by(20, _ => computer.choose(aces, :points, :ace, edit same_luck))
  expect List.filled_by(20, _ => adviser.hint(mine, :points)) == picks
  expect Set.of(picks).size > 1
}

test "hints use none of the numbers that the duel draws" (seed: u64) {
  var duels = random.new(seed), hints = Adviser(seed).rng
  drawn = Set.of(List.filled_by(500, _ => duels.next()))
  for _ in 0..500 { expect not drawn.has(hints.next()) }
}

test "each seed's hints have their own luck" {
  first_draws = List.filled_by(100, seed => {
    var luck = Adviser(u64(seed)).rng
    luck.next()
  })

  expect Set.of(first_draws).size == 100
}
