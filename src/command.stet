// What the player can type.
import ./flight { Maneuver, Plane }

pub type Command = fly(Maneuver) | look(Maneuver) | redraw | hint | help | quit
pub type Mistake = unknown | refused(Maneuver, flight.Refusal)

// Takes a maneuver's key or its whole name, in either case and with any spacing.
pub fn parse(line: [u8], plane: Plane) -> Command {
  claim if succeeds and result is :fly(maneuver) | :look(maneuver) { plane.can_fly(maneuver) }

  // A maneuver comes only from looking up a name, and is refused only for the plane's own reason.
  claim if succeeds and result is :fly(maneuver) | :look(maneuver) {
    open_maneuver(_, plane) returned maneuver
  }

  claim if fails Mistake.refused(maneuver, reason) { plane.refusal(maneuver) == reason }

  if is_quit(line) { return :quit }
  text = line.utf8() else fail Mistake.unknown
  words = text.lower_ascii().words().list().join(" ")
  if words == "?" or words == "help" { return :help }
  if words == "hint" { return :hint }
  if words == "look" { return :redraw }
  if words.strip_prefix("look ") is some(name) { return :look(open_maneuver(name, plane)) }
  :fly(open_maneuver(words, plane))
}

pub fn is_quit(line: [u8]) -> Bool {
  line.trim().equals_no_case_ascii("q") or line.trim().equals_no_case_ascii("quit")
}

fn open_maneuver(name: Str, plane: Plane) -> Maneuver {
  // Only an exact name will do, and it always does if the plane can fly that maneuver.
  claim if succeeds { name == result.key or name == result.title }
  claim succeeds == any maneuver: Maneuver {
    (name == maneuver.key or name == maneuver.title) and plane.can_fly(maneuver)
  }

  maneuver = Maneuver.all.first_where(each => each.key == name or each.title == name)
    else fail Mistake.unknown
  if plane.refusal(maneuver) is some(reason) { fail Mistake.refused(maneuver, reason) }
  maneuver
}

pub fn Mistake.advice(self) -> Text {
  match self {
    :unknown => "That isn't a maneuver. Type a key from the menu, such as w, or help."
    :refused(maneuver, reason) => "You can't fly \"{maneuver.title}\" now: {reason.text}."
  }
}
