// Says which picks are blunders, for the claims that the computer and its hints never make one.
import ./duel { Goal }
import ./flight { Maneuver }
import ./pass
import ./seats { View }

// What a pair of maneuvers comes to for the pilot. For points, that's its lead in this pass. To
// win, it's 1 for a win, 0 for a draw and -1 for a loss.
pub spec fn outcome(now: View, goal: Goal, own: Maneuver, reply: Maneuver) -> Int {
  if now.pass.is_over()
      or not now.own().plane.can_fly(own)
      or not now.rival().plane.can_fly(reply) {
    return 0
  }

  next = now.after(own, reply)
  lead = next.own().score - next.rival().score
  :win(earlier_lead) = goal else return lead
  if earlier_lead + lead > 0 { 1 } else if earlier_lead + lead == 0 { 0 } else { -1 }
}

// `other` does as well as `own` against every reply, and better against some.
pub spec fn outdoes(now: View, goal: Goal, other: Maneuver, own: Maneuver) -> Bool {
  replies = now.rival().plane.options()
  (every reply in replies {
    outcome(now, goal, other, reply) >= outcome(now, goal, own, reply)
  })
    and any reply in replies {
      outcome(now, goal, other, reply) > outcome(now, goal, own, reply)
    }
}

pub spec fn is_outdone(now: View, goal: Goal, own: Maneuver) -> Bool {
  any other in now.own().plane.options() { outdoes(now, goal, other, own) }
}

spec fn is_sure_win(now: View, goal: Goal, own: Maneuver) -> Bool {
  goal is :win(_)
    and every reply in now.rival().plane.options() { outcome(now, goal, own, reply) == 1 }
}

pub spec fn risks_sure_win(now: View, goal: Goal, own: Maneuver) -> Bool {
  not is_sure_win(now, goal, own)
    and any other in now.own().plane.options() { is_sure_win(now, goal, other) }
}

// On a pass's last turn, the pick throws away points, a better result or a sure win.
pub spec fn is_blunder(now: View, goal: Goal, own: Maneuver) -> Bool {
  now.pass.turn == pass.last_turn
    and (is_outdone(now, :points, own)
      or is_outdone(now, goal, own)
      or risks_sure_win(now, goal, own))
}
