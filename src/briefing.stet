// What the pilots are told about the rules.
import ./duel
import ./flight { Maneuver }
import ./pilots { Lineup }

pub const welcome = """
  FRAMED IN THE RAINBOW

  From the air a rainbow is a full circle, opposite the sun, and yours goes
  wherever you go. Each turn, you and your rival secretly pick a maneuver, and
  fly them together. If your rival ends up inside your ring, with rain behind,
  you get the photograph. Your rival is after the same picture of you.

  In the menu, "snap" counts the rival's maneuvers that would give you a
  photograph, and "risk" counts those that would give the rival one.
  """

pub const sharing = """
  You share the keyboard, and the pilot with the sun picks first. What you type
  isn't shown, but you can both see what a look prints.
  """

pub fn help() -> Text {
  var maneuvers = ""
  for maneuver in Maneuver.all {
    speeds = "{maneuver.slowest}"
      + if maneuver.slowest < maneuver.fastest { " to {maneuver.fastest}" } else { "" }
    maneuvers.add("  {maneuver.key.pad_end(4)}{maneuver.title.pad_end(15)}at speed {speeds}\n")
  }

  """
    Type a maneuver's key or name to fly it. These don't use up your turn:
      look hl   shows what a maneuver would do against each of the rival's
      look      shows the chart again
      hint      names a maneuver that the ace might fly in your place
      help      shows this page, and quit ends the duel

    {maneuvers}
    You turn first, and then fly as many cells as your new speed. Left and right
    turn 45 degrees, and hard turns 90. Full throttle adds 1 to your speed. Diving
    trades 1 altitude for 1 speed, and climbing trades it back. A half loop climbs
    and turns you around. A wingover turns you around, and leaves you at speed 1.
    You have to stay over the dotted box, at altitude 1 to 5.

    Your ring is a cone that opens away from the sun and a little downward. The
    chart shows it at the rival's altitude. Rain counts if your line of sight meets
    it beyond the rival, and before the ground or the clouds at altitude 6. Rain in
    the rival's own cell isn't behind it, and doesn't count. The showers drift a
    cell after the photographs. A photograph is worth 3 points from within 3 cells,
    2 from within 6, and otherwise 1. The higher score wins.
    """
}

// Introduces the pass at this position in the schedule.
pub fn new_pass(at: Int, lineup: Lineup) -> Text {
  claim if lineup is :pair(names) {
    result.ends_with(". {names.at(duel.sunny_seat(at))} has the sun.")
  }

  sky = if at % 2 == 0 { "A new sky" } else { "The same sky again, with places traded" }
  "{sky}. {lineup.wording(duel.sunny_seat(at)).has_the_sun}"
}
