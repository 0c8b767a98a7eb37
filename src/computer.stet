// The computer's pilot. It's given the pass as both pilots see it, and nothing else.
import random
import ./blunders
import ./pass { Pass }
import ./flight { Maneuver }
import ./mixing { Payoffs }

// `foresight` is how many turns it looks past the one that it's choosing for.
pub table Skill | foresight: Size {
  rookie        | 0
  ace           | 1
}

// Positions are valued in hundredths of a point.
const one_point = 100

// The choice at hand is worked out closely, and the many that might follow it only roughly.
const close_rehearsals = 500
const rough_rehearsals = 20

// Weighs every pair of maneuvers. The rows are the computer's options, and the columns the
// player's.
fn weigh_pairs(now: Pass, foresight: Size) -> Payoffs {
  require not now.is_over()
  claim result.rows.size == now.computer.plane.options().size

  replies = now.player.plane.options()
  Payoffs {
    rows: now.computer.plane.options().map(own => {
      replies.map(reply => worth(now.after(reply, own), foresight))
    }),
    column_count: replies.size,
  }
}

// How good the pass looks for the computer.
fn worth(now: Pass, foresight: Size) -> Int {
  lead = (now.computer.score - now.player.score) * one_point
  if now.is_over() { return lead }
  if foresight == 0 { return lead + sun_advantage(now) }
  mixing.value(weigh_pairs(now, foresight - 1), rough_rehearsals)
}

// Being nearer the sun than the player is worth up to half a point, since it leads to photographs.
fn sun_advantage(now: Pass) -> Int {
  sight = now.player.plane.place().minus(now.computer.plane.place())
  (5 * sight.dot(now.sky.sun.light())).clamp(-one_point / 2, one_point / 2)
}

pub fn choose(now: Pass, skill: Skill, edit rng: random.Rng) -> Maneuver uses nothing {
  require not now.is_over()
  claim now.computer.plane.can_fly(result)
  claim result.slowest <= now.computer.plane.speed <= result.fastest

  // No other maneuver is plainly better by its own reckoning, or on a pass's last turn by points.
  claim any row, own in now.computer.plane.options() {
    own == result and not weigh_pairs(now, skill.foresight).is_beaten(row)
  }

  claim if now.turn == pass.last_turn { not blunders.is_plainly_worse(now, result) }

  mix = mixing.solve(weigh_pairs(now, skill.foresight), close_rehearsals)
  now.computer.plane.options()[mix.draw(edit rng)]
}
