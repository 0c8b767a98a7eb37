import ./flight { Plane }
import ./pass { Pilot, TurnNumber }

test "a hint can be flown, wherever the planes are" (
  player: Plane,
  rival: Plane,
  turn: TurnNumber,
  seed: u64,
) {
  var rng = random.new(seed), adviser = Adviser(seed)
  now = Pass {
    ..Pass.start(:midday, edit rng),
    turn: min(turn, pass.last_turn),
    first: Pilot { plane: player },
    second: Pilot { plane: rival },
  }

  expect player.options().has(adviser.hint(now, :points))
}

test "hints are the picks that the ace would make in my place, one fresh draw after another" {
  var rng = random.new(8), adviser = Adviser(8)
  aces_pass = Pass.start(:morning, edit rng).swapped()
  var same_luck = copy adviser.rng
  picks = List.filled_by(20, _ => computer.choose(aces_pass, :points, :ace, edit same_luck))
  expect List.filled_by(20, _ => adviser.hint(aces_pass.swapped(), :points)) == picks
  expect Set.of(picks).size > 1
}

test "hints use none of the numbers that the duel draws" (seed: u64) {
  var duels = random.new(seed), hints = Adviser(seed).rng
  drawn = Set.of(List.filled_by(500, _ => duels.next()))
  for _ in 0..500 { expect not drawn.has(hints.next()) }
}

test "each seed's hints have their own luck" {
  first_draws = List.filled_by(100, seed => {
    var luck = Adviser(u64(seed)).rng
    luck.next()
  })

  expect Set.of(first_draws).size == 100
}
