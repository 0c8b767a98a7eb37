// Framed in the Rainbow: reads the player's lines, and prints the duel.
import cli
import random
import unix { Terminal }
import ./adviser { Adviser }
import ./blunders
import ./briefing
import ./computer { Skill }
import ./duel { Duel, Turn }
import ./keyboard { Keyboard }
import ./options { Setup }
import ./pager { Pager }
import ./prompter { Prompter }
import ./screen
import ./seats { Seat }

// There's no other way to fly a turn or to consult the computer, so these functions' claims cover
// them all.
claim never uses Duel.fly except [play_turn, play_shared_turn]
claim never uses computer.choose except [play_turn, Adviser.hint]
claim never uses Adviser.hint except [Prompter.ask]

// All of the duel's text goes through the pager, which has to count every row.
claim never uses Console except [Pager.show, Pager.show_ending, Pager.ask, cli.read, cli.report]

// The rival is the one that the player asked for, and two pilots never fly against the computer.
claim before play_turn(skill: flown) {
  any options.read returned setup { setup.lineup == :solo(flown) }
}

claim before play_shared_turn(_, _, _) {
  any options.read returned setup { setup.lineup is :pair(_) }
}

// Whoever is asked for a maneuver is called by the name that was given, if any.
claim before Prompter.ask(prompter, _, _, _) {
  any options.read returned setup { prompter.lineup == setup.lineup }
}

// Against the computer, the terminal's mode is never touched, so typing is shown.
claim never uses Terminal.set_input_mode except [
  keyboard.hide_while,
  Keyboard.read_line,
  Keyboard.write,
]

claim before keyboard.hide_while(_) {
  any options.read returned setup { setup.lineup is :pair(_) }
}

// Returns none if the player leaves.
fn play_turn(
  edit game: Duel,
  at: Int,
  skill: Skill,
  edit rng: random.Rng,
  edit prompter: Prompter,
) -> Turn? {
  proved require game.current() == at

  // The computer commits before the player is asked, and never gets to think again. Its pick is
  // the first choice, and any others are hints, which are made while the player is being asked.
  claim before Prompter.ask(_, _, _, _) {
    computer.choose returned _ and computer.choose.calls.size == 1
  }

  claim before computer.choose(_, _, _, _) { Prompter.ask never returned _ }
  claim before Duel.fly(by_second: flown) { computer.choose.calls[0].result == flown }

  // What it flies never throws away points or a win.
  claim before Duel.fly(by_second: flown) {
    not blunders.is_blunder((old game).seen_from(at, :second), (old game).goal(at, :second), flown)
  }

  // Both pick for the pass as it stands, and nothing is printed here that could give the pick away.
  claim before computer.choose(seen, goal, level, _) {
    computer.choose called
      or (seen == (old game).seen_from(at, :second)
        and goal == (old game).goal(at, :second)
        and level == skill)
  }

  claim before Prompter.ask(_, shown, position, seat) {
    shown == old game and position == at and seat == :first
  }

  claim never uses Console except [Prompter.ask]

  // One turn is flown, with the player's own maneuver, or none at all if the player leaves.
  claim before Duel.fly(by_first: flown) { last Prompter.ask returned some(flown) }
  claim Duel.fly.calls.size <= 1
  claim if succeeds and result is some(turn) { Duel.fly returned turn } else { game == old game }

  secret = computer.choose(game.seen_from(at, :second), game.goal(at, :second), skill, edit rng)
  maneuver = try prompter.ask(game, at, :first)
  game.fly(at, maneuver, secret)
}

// A turn of two people. Returns none if either leaves.
fn play_shared_turn(edit game: Duel, at: Int, edit prompter: Prompter) -> Turn? {
  proved require game.current() == at

  // The pilot with the sun picks first, and the other is only asked once that pick is made.
  claim Prompter.ask.calls.size <= 2
  claim before Prompter.ask(seat: asked) {
    if Prompter.ask never called {
      asked == duel.sunny_seat(at)
    } else {
      asked != duel.sunny_seat(at) and last Prompter.ask returned some(_)
    }
  }

  // Both pick for the pass as it stands, and nothing is printed here that could give a pick away.
  claim before Prompter.ask(_, shown, position, _) { shown == old game and position == at }

  claim never uses Console except [Prompter.ask]

  // One turn is flown, with each pilot's own maneuver, or none at all if either leaves.
  claim before Duel.fly(_, _, by_first, by_second) {
    Prompter.ask(seat: Seat.first) returned some(by_first)
      and Prompter.ask(seat: Seat.second) returned some(by_second)
  }

  claim Duel.fly.calls.size <= 1
  claim if succeeds and result is some(turn) { Duel.fly returned turn } else { game == old game }

  leader = duel.sunny_seat(at)
  secret = try prompter.ask(game, at, leader)
  reply = try prompter.ask(game, at, leader.other())
  (by_first, by_second) = leader.in_order(secret, reply)
  game.fly(at, by_first, by_second)
}

fn play_duel(setup: Setup, take keys: Keyboard) {
  lineup = setup.lineup
  seed = setup.seed else u64(Random.below(1_000_000))
  var rng = random.new(seed), prompter = Prompter(lineup, seed, keys)
  var game = Duel(edit rng), has_new_photo = false
  var is_playing = prompter.pager.show([briefing.welcome])
    and (lineup is :solo(_) or prompter.pager.show(["\n{briefing.sharing}"]))
  while is_playing and game.current() is some(at) {
    is_new_pass = game.passes[at].turn == 1
    if is_new_pass and not prompter.pager.show(["\n{briefing.new_pass(at, lineup)}"]) { break }
    if (is_new_pass or has_new_photo) and not prompter.pager.wait() { break }
    played = match lineup {
      :solo(skill) => play_turn(edit game, at, skill, edit rng, edit prompter)
      :pair(_) => play_shared_turn(edit game, at, edit prompter)
    }

    turn = played else break
    is_playing = prompter.pager.show(["\n{screen.report(turn, lineup)}"])
    has_new_photo = turn.photo is not none
  }

  // The duel is over, so the album and the verdict follow whatever the player answers.
  is_over = game.current() is none
  if is_over and has_new_photo and not prompter.pager.wait() { prompter.pager.stop_waiting() }
  outcome: Text = if is_over {
    screen.verdict(game.score(:first), game.score(:second), lineup)
  } else {
    "You land early."
  }

  farewell = "\n{outcome}\nTo fly these skies again, add --seed {seed}"
  prompter.pager.show_ending([""] + screen.album(game.album, lineup) + [farewell])
}

fn main() -> u8 {
  setup = options.read() catch e { return cli.report(e) }
  if setup.lineup is :pair(_) and Terminal.is_terminal(:input) {
    keyboard.hide_while(keys => play_duel(setup, keys))
  } else {
    play_duel(setup, Keyboard())
  }

  0
}
