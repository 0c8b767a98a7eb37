// Says which picks are plainly bad, for the claims that the computer and its hints never make one.
// The pilot who picks is in the computer's seat.
import ./flight { Maneuver }
import ./pass { Pass }

// How far the pilot would lead in this pass, once both maneuvers have been flown.
pub spec fn outcome(now: Pass, own: Maneuver, reply: Maneuver) -> Int {
  if now.is_over() or not now.computer.plane.can_fly(own) or not now.player.plane.can_fly(reply) {
    return 0
  }

  next = now.after(reply, own)
  next.computer.score - next.player.score
}

// `other` does as well as `own` against every reply, and better against some.
pub spec fn outdoes(now: Pass, other: Maneuver, own: Maneuver) -> Bool {
  replies = now.player.plane.options()
  (every reply in replies { outcome(now, other, reply) >= outcome(now, own, reply) })
    and any reply in replies { outcome(now, other, reply) > outcome(now, own, reply) }
}

pub spec fn is_plainly_worse(now: Pass, own: Maneuver) -> Bool {
  any other in now.computer.plane.options() { outdoes(now, other, own) }
}
