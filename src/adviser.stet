// Gives hints, by putting the ace in the pilot's place.
import random
import ./blunders
import ./computer
import ./duel { Goal }
import ./flight { Maneuver }
import ./seats { View }

// Hints have their own luck. If they shared the duel's, asking for one would change the computer's
// later picks, and a copy of it could give those picks away.
pub type Adviser { rng: random.Rng }

pub fn Adviser.new(seed: u64) -> Adviser { Adviser { rng: random.stream(seed, 1) } }

// Draws a maneuver for the pilot's own plane, at the ace's own odds.
pub fn Adviser.hint(edit self, now: View, goal: Goal) -> Maneuver uses nothing {
  require not now.pass.is_over()
  claim now.own().plane.can_fly(result)
  claim not blunders.is_blunder(now, goal, result)

  // It's the ace's one pick, from the pilot's own view.
  claim computer.choose.calls.size == 1 and computer.choose returned result
  claim before computer.choose(seen, aim, level, _) {
    seen == now and aim == goal and level == :ace
  }

  computer.choose(now, goal, :ace, edit @rng)
}
