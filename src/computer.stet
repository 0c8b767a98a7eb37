// The computer's pilot. It's given a view of the pass and a goal, and nothing else.
import random
import ./blunders
import ./duel { Goal }
import ./flight { Maneuver }
import ./mixing { Mix, Payoffs }
import ./pass
import ./seats { View }

// `foresight` is how many turns it looks past the one that it's choosing for.
pub table Skill | foresight: Size {
  rookie        | 0
  ace           | 1
}

// Positions are valued in hundredths of a point.
const one_point = 100

// The choice at hand is worked out closely, and the many that might follow it only roughly.
const close_rehearsals = 500
const rough_rehearsals = 20

pub fn choose(now: View, goal: Goal, skill: Skill, edit rng: random.Rng) -> Maneuver uses nothing {
  require not now.pass.is_over()
  require goal is :points or now.pass.turn == pass.last_turn
  claim now.own().plane.can_fly(result)
  claim result.slowest <= now.own().plane.speed <= result.fastest

  // No other maneuver outdoes it, by its own reckoning or by the rules.
  claim any row, own in now.own().plane.options() {
    own == result and not weigh_pairs(now, skill.foresight).is_outdone(row)
  }

  claim not blunders.is_blunder(now, goal, result)

  points = weigh_pairs(now, skill.foresight)
  mix = match goal {
    :points => mixing.solve(points, close_rehearsals)
    :win(earlier_lead) => solve_last_turn(weigh_results(points, earlier_lead), points)
  }

  row = mix.draw(edit rng)
  proof contender_is_no_blunder(now, goal, points, row)
  now.own().plane.options()[row]
}

// Weighs every pair of maneuvers. The rows are the pilot's own options, and the columns its
// rival's.
fn weigh_pairs(now: View, foresight: Size) -> Payoffs {
  require not now.pass.is_over()
  claim result.rows.size == now.own().plane.options().size
  claim if now.pass.turn == pass.last_turn { holds_outcomes(result, now, :points) }

  Payoffs {
    rows: now.own().plane.options().map(own => weigh_replies(now, own, foresight)),
    column_count: now.rival().plane.options().size,
  }
}

fn weigh_replies(now: View, own: Maneuver, foresight: Size) -> List<Int> {
  require not now.pass.is_over()
  proved require now.own().plane.can_fly(own)
  claim result.size == now.rival().plane.options().size
  claim if now.pass.turn == pass.last_turn {
    every column, reply in now.rival().plane.options() {
      result[column] == blunders.outcome(now, :points, own, reply) * one_point
    }
  }

  now.rival().plane.options().map(reply => worth(now.after(own, reply), foresight))
}

// How good the pass looks for the pilot.
fn worth(now: View, foresight: Size) -> Int {
  claim if now.pass.is_over() { result == (now.own().score - now.rival().score) * one_point }

  lead = now.lead() * one_point
  if now.pass.is_over() { return lead }
  if foresight == 0 { return lead + sun_advantage(now) }
  mixing.value(weigh_pairs(now, foresight - 1), rough_rehearsals)
}

// Being nearer the sun than the rival is worth up to half a point, since it leads to photographs.
fn sun_advantage(now: View) -> Int {
  sight = now.rival().plane.place().minus(now.own().plane.place())
  (5 * sight.dot(now.pass.sky.sun.light())).clamp(-one_point / 2, one_point / 2)
}

// Turns the payoffs of the duel's last turn into wins, draws and losses. A draw is halfway between.
fn weigh_results(points: Payoffs, earlier_lead: Int) -> Payoffs {
  claim result.rows.size == points.rows.size and result.column_count == points.column_count
  claim every row in 0..points.rows.size, column in 0..points.column_count {
    result.rows[row][column]
      == (earlier_lead * one_point + points.rows[row][column]).sign() * one_point
  }

  Payoffs {
    ..points,
    rows: points.rows.map(
      row => row.map(lead => (earlier_lead * one_point + lead).sign() * one_point)
    ),
  }
}

// Plays for the result, or for points if the best maneuvers all have the same results.
fn solve_last_turn(results: Payoffs, points: Payoffs) -> Mix {
  require results.rows.size == points.rows.size
  claim result.weights.size == points.rows.size
  claim every row, weight in result.weights {
    weight == 0 or (mixing.is_contender(results, row) and mixing.is_contender(points, row))
  }

  // A maneuver that's outdone on points is outdone or matched on results, so some are always left.
  best = results.contenders().filter(row => not points.is_outdone(row))
  are_alike = best.all(row => results.rows[row] == results.rows[best[0]])
  mixing.solve_among(if are_alike { points } else { results }, best, close_rehearsals)
}

// Each payoff is what its pair of maneuvers comes to by the rules.
spec fn holds_outcomes(payoffs: Payoffs, now: View, goal: Goal) -> Bool {
  payoffs.rows.size == now.own().plane.options().size
    and payoffs.column_count == now.rival().plane.options().size
    and every row, own in now.own().plane.options() {
      every column, reply in now.rival().plane.options() {
        payoffs.rows[row][column] == blunders.outcome(now, goal, own, reply) * one_point
      }
    }
}

// A row that contends on points, and on results if it's flown to win, throws nothing away.
proof fn contender_is_no_blunder(now: View, goal: Goal, points: Payoffs, row: Int) {
  require points.rows.size == now.own().plane.options().size and mixing.is_contender(points, row)
  require if now.pass.turn == pass.last_turn { holds_outcomes(points, now, :points) }
  require if goal is :win(lead) { mixing.is_contender(weigh_results(points, lead), row) }
  claim not blunders.is_blunder(now, goal, now.own().plane.options()[row])

  if now.pass.turn != pass.last_turn { return }
  contender_is_sound(now, :points, points, row)
  if goal is :win(lead) {
    contender_is_sound(now, goal, weigh_results(points, lead), row)
  }
}

// In a table of outcomes, a contender is a maneuver that no other outdoes.
proof fn contender_is_sound(now: View, goal: Goal, payoffs: Payoffs, row: Int) {
  require holds_outcomes(payoffs, now, goal) and mixing.is_contender(payoffs, row)
  claim not blunders.is_outdone(now, goal, now.own().plane.options()[row])
}
