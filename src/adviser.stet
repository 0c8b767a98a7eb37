// Gives hints, by putting the ace in the pilot's place.
import random
import ./blunders
import ./computer
import ./duel { Goal }
import ./flight { Maneuver }
import ./pass { Pass }

// Hints have their own luck. If they shared the duel's, asking for one would change the computer's
// later picks, and a copy of it could give those picks away.
pub type Adviser { rng: random.Rng }

pub fn Adviser.new(seed: u64) -> Adviser { Adviser { rng: random.stream(seed, 1) } }

// Draws a maneuver for the player's plane, at the ace's own odds.
pub fn Adviser.hint(edit self, now: Pass, goal: Goal) -> Maneuver uses nothing {
  require not now.is_over()
  claim now.first.plane.can_fly(result)
  claim not blunders.is_blunder(now.swapped(), goal, result)

  // It's the ace's one pick, with the seats traded.
  claim computer.choose.calls.size == 1 and computer.choose returned result
  claim before computer.choose(seen, aim, level, _) {
    seen == now.swapped() and aim == goal and level == :ace
  }

  computer.choose(now.swapped(), goal, :ace, edit @rng)
}
