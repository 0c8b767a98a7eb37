// Asks a pilot for a maneuver, and answers whatever else is typed on the way.
import ./adviser { Adviser }
import ./blunders
import ./briefing
import ./command
import ./duel { Duel }
import ./flight { Maneuver }
import ./keyboard { Keyboard }
import ./pager { Pager }
import ./pilots { Lineup }
import ./screen
import ./seats { Seat }

// It has neither the computer's luck nor a pick that's waiting, so it can't give either away.
pub type Prompter { pub readonly lineup: Lineup, pub pager: Pager, adviser: Adviser }

pub fn Prompter.new(take lineup: Lineup, seed: u64, take keys: Keyboard) -> Prompter {
  Prompter { lineup, pager: Pager(keys), adviser: Adviser(seed) }
}

// Asks until this seat's pilot names a maneuver that can be flown. Returns none if the pilot
// leaves.
pub fn Prompter.ask(edit self, game: Duel, at: Int, seat: Seat) -> Maneuver? {
  spec own = if seat is :first { game.passes[at].first } else { game.passes[at].second }
  claim if succeeds and result is some(maneuver) { own.plane.can_fly(maneuver) }

  // A mistake, a look, a hint or a request for help neither flies a maneuver nor ends the duel.
  claim if succeeds and result is some(maneuver) { last command.parse returned :fly(maneuver) }
  claim if succeeds and result is none {
    last command.parse returned :quit
      or last Keyboard.read_line returned none
      or (last Keyboard.read_line returned some(typed) and command.is_quit(typed))
  }

  // What's parsed is the line that was just typed, for the pilot's own plane, and never one that
  // was typed at a wait.
  claim before command.parse(typed, plane) {
    last Keyboard.read_line returned some(typed)
      and last Pager.ask(_, asked) returned some(typed)
      and asked == question(seat, old @lineup)
      and plane == own.plane
  }

  // The pilot is only shown the pass that's being flown, and from its own seat.
  claim before screen.board(shown, position, viewer, called) {
    shown == game and position == at and viewer == seat and called == old @lineup
  }

  claim before screen.preview(shown, maneuver) {
    shown == game.seen_from(at, seat) and last command.parse returned :look(maneuver)
  }

  // A hint is for the pilot's own plane, and what's shown is the one that was just drawn.
  claim before Adviser.hint(_, seen, goal) {
    seen == game.seen_from(at, seat)
      and goal == game.goal(at, seat)
      and last command.parse returned :hint
  }

  claim before screen.hint(maneuver) {
    last Adviser.hint returned maneuver and own.plane.can_fly(maneuver)
  }

  // No hint throws away points or a win, going by the asker's own total.
  claim before screen.hint(maneuver) {
    not blunders.is_blunder(game.seen_from(at, seat), game.goal(at, seat), maneuver)
  }

  now = game.seen_from(at, seat)
  prompt = question(seat, @lineup)
  var reply: List<Text> = ["\n{screen.board(game, at, seat, @lineup)}"]
  while @pager.show(reply) {
    line = try @pager.ask(prompt)
    order = command.parse(line, now.own().plane) catch mistake {
      reply = [mistake.advice()]
      continue
    }

    reply = match order {
      :fly(maneuver) => return maneuver
      :look(maneuver) => ["\n{screen.preview(now, maneuver)}"]
      :redraw => ["\n{screen.board(game, at, seat, @lineup)}"]
      :hint => [screen.hint(@adviser.hint(now, game.goal(at, seat)))]
      :help => briefing.help().split_text("\n\n").map(paragraph => "\n{paragraph}")
      :quit => return none
    }
  }

  none
}

fn question(seat: Seat, lineup: Lineup) -> Text {
  "{lineup.wording(seat).your} maneuver? (or: look KEY, help, quit)"
}
