// The two seats, and a pass as it's seen from one of them.
import ./flight { Maneuver }
import ./pass { Pass, Pilot }

// The first seat is the lone player's or the first-named pilot's, and the second is the computer's
// or the other pilot's. That says nothing of who picks first.
pub type Seat = first | second

pub fn Seat.other(self) -> Seat {
  if self is :first { :second } else { :first }
}

// Puts this seat's maneuver and its rival's in the order of the seats.
pub fn Seat.in_order(self, own: Maneuver, reply: Maneuver) -> (Maneuver, Maneuver) {
  if self is :first { (own, reply) } else { (reply, own) }
}

// Whatever is shown to a pilot or picked for one is worked out from that pilot's view.
pub data View { pass: Pass, seat: Seat }

pub fn View.own(self) -> Pilot {
  if @seat is :first { @pass.first } else { @pass.second }
}

pub fn View.rival(self) -> Pilot {
  if @seat is :first { @pass.second } else { @pass.first }
}

// The pilot's points in this pass, less its rival's.
pub fn View.lead(self) -> Int { @own().score - @rival().score }

pub fn View.after(self, own: Maneuver, reply: Maneuver) -> View {
  require not @pass.is_over()
  proved require @own().plane.can_fly(own) and @rival().plane.can_fly(reply)

  // The pilot keeps its seat, and each plane flies its own pilot's maneuver.
  claim result.seat == @seat
  claim result.pass
    == if @seat is :first { @pass.after(own, reply) } else { @pass.after(reply, own) }

  (by_first, by_second) = @seat.in_order(own, reply)
  View { pass: @pass.after(by_first, by_second), seat: @seat }
}
