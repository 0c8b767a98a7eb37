// The text that a pilot reads before and after each turn, and at the end.
import unicode/wrapping
import ./caption
import ./chart
import ./duel { Duel, Photo, Turn }
import ./flight { Maneuver, Plane }
import ./pass
import ./pilots { Lineup }
import ./seats { Seat, View }
import ./sky { Sky }

const screen_columns = 80
const chart_columns = 39
const print_columns = 28

// The chart with the menu beside it, and the instruments below, all from this seat.
pub fn board(game: Duel, at: Int, seat: Seat, lineup: Lineup) -> Text {
  spec shown = game.passes[at]
  spec you = if seat is :first { shown.first.plane } else { shown.second.plane }
  spec them = if seat is :first { shown.second.plane } else { shown.first.plane }

  // The chart is of the sky that this turn's photographs will be judged under.
  claim chart.draw called
  claim before chart.draw(drawn, own, rival) { drawn == shown.sky and own == you and rival == them }

  // The title gives the side that the light comes from, and the way that the showers will drift.
  spec sun_side = shown.sky.sun.toward().name
  claim result.contains("sun in the {sun_side}, rain drifting {shown.sky.wind.name} ==")

  // Each pilot's line has its own instruments and its own total, and then tells of any rain that
  // its plane hides on the chart.
  spec yours = "{chart.readout(lineup.label(seat), you)}   score {game.score(seat)}"
  spec other = seat.other()
  spec theirs = "{chart.readout(lineup.label(other), them)}   score {game.score(other)}"
  spec your_rain = if shown.sky.is_raining(you.place()) { "   in rain" } else { "" }
  spec their_rain = if shown.sky.is_raining(them.place()) { "   in rain" } else { "" }
  claim result.ends_with("{yours}{your_rain}\n{theirs}{their_rain}")

  now = game.seen_from(at, seat)
  sky = now.pass.sky
  title = "Pass {at + 1} of {game.passes.size}, turn {now.pass.turn} of {pass.last_turn}"
  weather = "{sky.sun.name} sun in the {sky.sun.toward().name}"
  lines: List<Text> = ["== {title}: {weather}, rain drifting {sky.wind.name} =="]
    + side_by_side(chart.draw(sky, now.own().plane, now.rival().plane), chart_columns, menu(now))
    + [
      "{chart.legend}",
      pilot_line(lineup.label(seat), now.own().plane, game.score(seat), sky),
      pilot_line(lineup.label(seat.other()), now.rival().plane, game.score(seat.other()), sky),
    ]
  lines.join("\n")
}

fn pilot_line(who: Str, plane: Plane, score: Int, sky: Sky) -> Text {
  weather = if sky.is_raining(plane.place()) { "   in rain" } else { "" }
  "{chart.readout(who, plane)}   score {score}{weather}"
}

fn side_by_side(left: [Text], left_columns: Size, right: [Text]) -> List<Text> {
  require right.size <= left.size

  List.filled_by(left.size, row => {
    line = if right.get(row) is some(beside) {
      left[row].pad_end(left_columns) + beside
    } else {
      left[row]
    }

    "{line.trim_end()}"
  })
}

fn wrap(text: Str, columns: Int) -> List<Text> {
  wrapping.at_spaces(text, F64(columns), part => F64(part.char_count()))
}

// Lists what the pilot can fly. `snap` and `risk` count the rival's maneuvers against which it
// would take a photograph, or be photographed.
fn menu(now: View) -> List<Text> {
  replies = now.rival().plane.options()
  var lines: List<Text> = ["key maneuver      to  alt spd snap risk"]
  for maneuver in now.own().plane.options() {
    to = now.own().plane.after(maneuver)
    gains = replies.map(reply => now.after(maneuver, reply).lead() - now.lead())
    lines.push(
      maneuver.key.pad_end(4)
        + maneuver.title.pad_end(14)
        + chart.cell_name(to.place()).pad_end(5)
        + "{to.altitude}   {to.speed} "
        + tally(gains.count(gain => gain > 0))
        + tally(gains.count(gain => gain < 0))
    )
  }

  lines + ["", "The rival has {replies.size.with_noun("maneuver", "maneuvers")} to pick from."]
}

fn tally(count: Int) -> Text {
  (if count == 0 { "-" } else { "{count}" }).pad_start(5)
}

// Shows the ring from where a maneuver would end, and how it fares against each of the rival's.
pub fn preview(now: View, maneuver: Maneuver) -> Text {
  proved require now.own().plane.can_fly(maneuver)

  // Only the pilot's own plane is moved. The showers don't drift until after the photographs.
  claim chart.draw called
  claim before chart.draw(sky, own, rival) {
    sky == now.pass.sky and own == now.own().plane.after(maneuver) and rival == now.rival().plane
  }

  var outcomes: List<Text> = ["if the rival flies  alt  then"]
  for reply in now.rival().plane.options() {
    (by_first, by_second) = now.seat.in_order(maneuver, reply)
    turn = duel.foresee(now.pass, by_first, by_second)
    to = turn.move_of(now.seat.other()).plane
    outcomes.push(
      reply.title.pad_end(15)
        + chart.cell_name(to.place()).pad_end(6)
        + "{to.altitude}   {outcome(turn, now.seat)}"
    )
  }

  drawn = chart.draw(now.pass.sky, now.own().plane.after(maneuver), now.rival().plane)
  lines: List<Text> =
    ["== If you fly \"{maneuver.title}\" =="] + side_by_side(drawn, chart_columns, outcomes)
  lines.join("\n")
}

fn outcome(turn: Turn, viewer: Seat) -> Text {
  if turn.photo is some(photo) {
    taker = if photo.taker == viewer { "You" } else { "Rival" }
    return "{taker} +{photo.framing().points}"
  }

  if turn.first.shot is :no_rain or turn.second.shot is :no_rain { "no rain" } else { "-" }
}

pub fn hint(maneuver: Maneuver) -> Text {
  "The ace might fly \"{maneuver.title}\" ({maneuver.key})."
}

// Reveals both maneuvers, and says what the cameras saw.
pub fn report(turn: Turn, lineup: Lineup) -> Text {
  var lines: List<Text> = [flown(:first, turn.first, lineup), flown(:second, turn.second, lineup)]
  if turn.photo is some(photo) {
    who = lineup.wording(photo.taker).photographs
    worth = photo.framing().points.with_noun("point", "points")
    backdrop = "against the rain at {chart.cell_name(photo.rain)}"
    lines += wrap("CLICK! {who} {backdrop}: a {photo.framing().title}, {worth}.", screen_columns)
    words = wrap("\"{caption.words(photo)}\"", screen_columns - print_columns)
    lines += side_by_side(caption.print(photo), print_columns, ["", "", ""] + words)
  } else {
    lines.push(miss(turn, lineup))
  }

  lines.join("\n")
}

fn flown(seat: Seat, move: duel.Move, lineup: Lineup) -> Text {
  place = chart.cell_name(move.plane.place())
  name = lineup.wording(seat).name
  "{name}: {move.maneuver.title}, to {place} at altitude {move.plane.altitude}."
}

fn miss(turn: Turn, lineup: Lineup) -> Text {
  if turn.first.shot is :no_rain { return dry_miss(:first, lineup) }
  if turn.second.shot is :no_rain { return dry_miss(:second, lineup) }
  "No photograph. Neither of you was in the other's ring."
}

fn dry_miss(taker: Seat, lineup: Lineup) -> Text {
  "No photograph. {lineup.wording(taker).has_in_ring}, but with no rain behind."
}

// The album, and then the verdict unless the duel was left early.
pub fn ending(game: Duel, lineup: Lineup, seed: u64) -> List<Text> {
  last_word: Text = if game.current() is none {
    verdict(game.score(:first), game.score(:second), lineup)
  } else {
    "You land early."
  }

  [""] + album(game.album, lineup) + ["\n{last_word}\nTo fly these skies again, add --seed {seed}"]
}

// The captions of the photographs that counted, in the order that they were taken: a title, and
// then an entry for each.
fn album(photos: [Photo], lineup: Lineup) -> List<Text> {
  if photos.is_empty() { return ["The album is empty."] }

  var blocks: List<Text> = ["== The album =="]
  for photo in photos {
    heading = "{lineup.label(photo.taker)}+{photo.framing().points}  {photo.sun.name.pad_end(9)}"
    lines = wrap(caption.words(photo), screen_columns - heading.size)
    blocks.push(heading + lines.join("\n" + " ".repeat(heading.size)))
  }

  blocks
}

fn verdict(first_total: Int, second_total: Int, lineup: Lineup) -> Text {
  claim if lineup is :solo(_) {
    result.starts_with("You win") == (first_total > second_total)
  }

  claim if lineup is :solo(_) {
    result.starts_with("The rival wins") == (first_total < second_total)
  }

  claim if lineup is :pair(names) and first_total > second_total {
    result.starts_with("{names.first} wins")
  }

  claim if lineup is :pair(names) and first_total < second_total {
    result.starts_with("{names.second} wins")
  }

  claim if first_total == second_total { result.starts_with("It's a draw") }

  if first_total == second_total { return "It's a draw, {first_total} all." }
  winner = lineup.wording(if first_total > second_total { :first } else { :second })
  "{winner.wins}, {max(first_total, second_total)} to {min(first_total, second_total)}{winner.cheer}"
}
