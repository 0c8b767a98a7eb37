// Framed in the Rainbow: reads the player's lines, and prints the duel.
import cli
import random
import unix { Terminal }
import ./adviser { Adviser }
import ./blunders
import ./briefing
import ./command
import ./computer { Skill }
import ./duel { Duel, Turn }
import ./flight { Maneuver }
import ./keyboard { Keyboard }
import ./options { Setup }
import ./pager { Pager }
import ./pilots { Lineup, Names }
import ./screen
import ./seats { Seat }

// There's no other way to fly a turn or to consult the computer, so these functions' claims cover
// them all.
claim never uses Duel.fly except [play_turn, play_shared_turn]
claim never uses computer.choose except [play_turn, Adviser.hint]
claim never uses Adviser.hint except [ask]

// All of the duel's text goes through the pager, which has to count every row.
claim never uses Console except [Pager.show, Pager.show_ending, Pager.ask, cli.read, cli.report]

// The rival is the one that the player asked for, and two pilots never fly against the computer.
claim before play_turn(skill: flown) {
  any options.read returned setup { setup.lineup == :solo(flown) }
}

claim before play_shared_turn(names: flying) {
  any options.read returned setup { setup.lineup == :pair(flying) }
}

// Against the computer, the terminal's mode is never touched, so typing is shown.
claim never uses Terminal.set_input_mode except [
  keyboard.hide_while,
  Keyboard.read_line,
  Keyboard.write,
]

claim before keyboard.hide_while(_) {
  any options.read returned setup { setup.lineup is :pair(_) }
}

fn question(seat: Seat, lineup: Lineup) -> Text {
  "{lineup.wording(seat).your} maneuver? (or: look KEY, help, quit)"
}

// Asks until this seat's pilot names a maneuver that can be flown. Returns none if the pilot
// leaves.
fn ask(
  game: Duel,
  at: Int,
  seat: Seat,
  lineup: Lineup,
  edit adviser: Adviser,
  edit pager: Pager,
) -> Maneuver? {
  spec own = if seat is :first { game.passes[at].first } else { game.passes[at].second }
  claim if succeeds and result is some(maneuver) { own.plane.can_fly(maneuver) }

  // A mistake, a look, a hint or a request for help neither flies a maneuver nor ends the duel.
  claim if succeeds and result is some(maneuver) { last command.parse returned :fly(maneuver) }
  claim if succeeds and result is none {
    last command.parse returned :quit
      or last Keyboard.read_line returned none
      or (last Keyboard.read_line returned some(typed) and command.is_quit(typed))
  }

  // What's parsed is the line that was just typed, for the pilot's own plane, and never one that
  // was typed at a wait.
  claim before command.parse(typed, plane) {
    last Keyboard.read_line returned some(typed)
      and last Pager.ask(_, asked) returned some(typed)
      and asked == question(seat, lineup)
      and plane == own.plane
  }

  // The pilot is only shown the pass that's being flown, and from its own seat.
  claim before screen.board(shown, position, viewer, called) {
    shown == game and position == at and viewer == seat and called == lineup
  }

  claim before screen.preview(shown, maneuver) {
    shown == game.seen_from(at, seat) and last command.parse returned :look(maneuver)
  }

  // A hint is for the pilot's own plane, and what's shown is the one that was just drawn.
  claim before Adviser.hint(_, seen, goal) {
    seen == game.seen_from(at, seat)
      and goal == game.goal(at, seat)
      and last command.parse returned :hint
  }

  claim before screen.hint(maneuver) {
    last Adviser.hint returned maneuver and own.plane.can_fly(maneuver)
  }

  // No hint throws away points or a win, going by the asker's own total.
  claim before screen.hint(maneuver) {
    not blunders.is_blunder(game.seen_from(at, seat), game.goal(at, seat), maneuver)
  }

  now = game.seen_from(at, seat)
  prompt = question(seat, lineup)
  var reply: List<Text> = ["\n{screen.board(game, at, seat, lineup)}"]
  while pager.show(reply) {
    line = try pager.ask(prompt)
    order = command.parse(line, now.own().plane) catch mistake {
      reply = [mistake.advice()]
      continue
    }

    reply = match order {
      :fly(maneuver) => return maneuver
      :look(maneuver) => ["\n{screen.preview(now, maneuver)}"]
      :redraw => ["\n{screen.board(game, at, seat, lineup)}"]
      :hint => [screen.hint(adviser.hint(now, game.goal(at, seat)))]
      :help => briefing.help().split_text("\n\n").map(paragraph => "\n{paragraph}")
      :quit => return none
    }
  }

  none
}

// Returns none if the player leaves.
fn play_turn(
  edit game: Duel,
  at: Int,
  skill: Skill,
  edit rng: random.Rng,
  edit adviser: Adviser,
  edit pager: Pager,
) -> Turn? {
  proved require game.current() == at

  // The computer commits before the player is asked, and never gets to think again. Its pick is
  // the first choice, and any others are hints, which are made while the player is being asked.
  claim before ask(_, _, _, _, _, _) {
    computer.choose returned _ and computer.choose.calls.size == 1
  }

  claim before computer.choose(_, _, _, _) { ask never returned _ }
  claim before Duel.fly(by_second: flown) { computer.choose.calls[0].result == flown }

  // What it flies never throws away points or a win.
  claim before Duel.fly(by_second: flown) {
    not blunders.is_blunder((old game).seen_from(at, :second), (old game).goal(at, :second), flown)
  }

  // Both pick for the pass as it stands, and nothing is printed here that could give the pick away.
  claim before computer.choose(seen, goal, level, _) {
    computer.choose called
      or (seen == (old game).seen_from(at, :second)
        and goal == (old game).goal(at, :second)
        and level == skill)
  }

  claim before ask(shown, position, seat, lineup, _, _) {
    shown == old game and position == at and seat == :first and lineup == :solo(skill)
  }

  claim never uses Console except [ask]

  // One turn is flown, with the player's own maneuver, or none at all if the player leaves.
  claim before Duel.fly(by_first: flown) { last ask returned some(flown) }
  claim Duel.fly.calls.size <= 1
  claim if succeeds and result is some(turn) { Duel.fly returned turn } else { game == old game }

  secret = computer.choose(game.seen_from(at, :second), game.goal(at, :second), skill, edit rng)
  maneuver = try ask(game, at, :first, :solo(skill), edit adviser, edit pager)
  game.fly(at, maneuver, secret)
}

// A turn of two people. Returns none if either leaves.
fn play_shared_turn(
  edit game: Duel,
  at: Int,
  names: Names,
  edit adviser: Adviser,
  edit pager: Pager,
) -> Turn? {
  proved require game.current() == at

  // The pilot with the sun picks first, and the other is only asked once that pick is made.
  claim ask.calls.size <= 2
  claim before ask(seat: asked) {
    if ask never called {
      asked == duel.sunny_seat(at)
    } else {
      asked != duel.sunny_seat(at) and last ask returned some(_)
    }
  }

  // Both pick for the pass as it stands, and nothing is printed here that could give a pick away.
  claim before ask(shown, position, _, called, _, _) {
    shown == old game and position == at and called == :pair(names)
  }

  claim never uses Console except [ask]

  // One turn is flown, with each pilot's own maneuver, or none at all if either leaves.
  claim before Duel.fly(_, _, by_first, by_second) {
    ask(seat: Seat.first) returned some(by_first)
      and ask(seat: Seat.second) returned some(by_second)
  }

  claim Duel.fly.calls.size <= 1
  claim if succeeds and result is some(turn) { Duel.fly returned turn } else { game == old game }

  leader = duel.sunny_seat(at)
  secret = try ask(game, at, leader, :pair(names), edit adviser, edit pager)
  reply = try ask(game, at, leader.other(), :pair(names), edit adviser, edit pager)
  (by_first, by_second) = leader.in_order(secret, reply)
  game.fly(at, by_first, by_second)
}

fn play_duel(setup: Setup, take keys: Keyboard) {
  lineup = setup.lineup
  seed = setup.seed else u64(Random.below(1_000_000))
  var rng = random.new(seed), adviser = Adviser(seed), pager = Pager(keys)
  var game = Duel(edit rng), has_new_photo = false
  var is_playing =
    pager.show([briefing.welcome]) and (lineup is :solo(_) or pager.show(["\n{briefing.sharing}"]))
  while is_playing and game.current() is some(at) {
    is_new_pass = game.passes[at].turn == 1
    if is_new_pass and not pager.show(["\n{briefing.new_pass(at, lineup)}"]) { break }
    if (is_new_pass or has_new_photo) and not pager.wait() { break }
    played = match lineup {
      :solo(skill) => play_turn(edit game, at, skill, edit rng, edit adviser, edit pager)
      :pair(names) => play_shared_turn(edit game, at, names, edit adviser, edit pager)
    }

    turn = played else break
    is_playing = pager.show(["\n{screen.report(turn, lineup)}"])
    has_new_photo = turn.photo is not none
  }

  // The duel is over, so the album and the verdict follow whatever the player answers.
  is_over = game.current() is none
  if is_over and has_new_photo and not pager.wait() { pager.stop_waiting() }
  outcome: Text = if is_over {
    screen.verdict(game.score(:first), game.score(:second), lineup)
  } else {
    "You land early."
  }

  farewell = "\n{outcome}\nTo fly these skies again, add --seed {seed}"
  pager.show_ending([""] + screen.album(game.album, lineup) + [farewell])
}

fn main() -> u8 {
  setup = options.read() catch e { return cli.report(e) }
  if setup.lineup is :pair(_) and Terminal.is_terminal(:input) {
    keyboard.hide_while(keys => play_duel(setup, keys))
  } else {
    play_duel(setup, Keyboard())
  }

  0
}
