// Takes a duel's turns: gets a secret pick for each seat, and flies the two together.
import random
import ./blunders
import ./computer { Skill }
import ./duel { Duel, Turn }
import ./prompter { Prompter }
import ./seats { Seat }

// `rng` draws the skies, and then the computer's picks.
pub type Session { pub readonly game: Duel, rng: random.Rng }

pub fn Session.new(seed: u64) -> Session {
  var rng = random.new(seed)
  game = Duel(edit rng)
  Session { game, rng }
}

// Returns none if a pilot leaves.
pub fn Session.play_turn(edit self, at: Int, edit prompter: Prompter) -> Turn? {
  proved require @game.current() == at

  match prompter.lineup {
    :solo(skill) => @play_solo_turn(at, skill, edit prompter)
    :pair(_) => @play_shared_turn(at, edit prompter)
  }
}

// A turn against the computer.
fn Session.play_solo_turn(edit self, at: Int, skill: Skill, edit prompter: Prompter) -> Turn? {
  proved require @game.current() == at

  // The computer commits before the player is asked, and never gets to think again. Its pick is
  // the first choice, and any others are hints, which are made while the player is being asked.
  claim before Prompter.ask(_, _, _, _) {
    computer.choose returned _ and computer.choose.calls.size == 1
  }

  claim before computer.choose(_, _, _, _) { Prompter.ask never returned _ }
  claim before Duel.fly(by_second: flown) { computer.choose.calls[0].result == flown }

  // What it flies never throws away points or a win.
  claim before Duel.fly(by_second: flown) {
    not blunders.is_blunder(
      (old @game).seen_from(at, :second),
      (old @game).goal(at, :second),
      flown,
    )
  }

  // Both pick for the pass as it stands, and nothing is printed here that could give the pick away.
  claim before computer.choose(seen, goal, level, _) {
    computer.choose called
      or (seen == (old @game).seen_from(at, :second)
        and goal == (old @game).goal(at, :second)
        and level == skill)
  }

  claim before Prompter.ask(_, shown, position, seat) {
    shown == old @game and position == at and seat == :first
  }

  claim never uses Console except [Prompter.ask]

  // One turn is flown, with the player's own maneuver, or none at all if the player leaves.
  claim before Duel.fly(by_first: flown) { last Prompter.ask returned some(flown) }
  claim Duel.fly.calls.size <= 1
  claim if succeeds and result is some(turn) { Duel.fly returned turn } else { @game == old @game }

  secret = computer.choose(@game.seen_from(at, :second), @game.goal(at, :second), skill, edit @rng)
  maneuver = try prompter.ask(@game, at, :first)
  @game.fly(at, maneuver, secret)
}

// A turn of two people.
fn Session.play_shared_turn(edit self, at: Int, edit prompter: Prompter) -> Turn? {
  proved require @game.current() == at

  // The pilot with the sun picks first, and the other is only asked once that pick is made.
  claim Prompter.ask.calls.size <= 2
  claim before Prompter.ask(seat: asked) {
    if Prompter.ask never called {
      asked == duel.sunny_seat(at)
    } else {
      asked != duel.sunny_seat(at) and last Prompter.ask returned some(_)
    }
  }

  // Both pick for the pass as it stands, and nothing is printed here that could give a pick away.
  claim before Prompter.ask(_, shown, position, _) { shown == old @game and position == at }

  claim never uses Console except [Prompter.ask]

  // One turn is flown, with each pilot's own maneuver, or none at all if either leaves.
  claim before Duel.fly(_, _, by_first, by_second) {
    Prompter.ask(seat: Seat.first) returned some(by_first)
      and Prompter.ask(seat: Seat.second) returned some(by_second)
  }

  claim Duel.fly.calls.size <= 1
  claim if succeeds and result is some(turn) { Duel.fly returned turn } else { @game == old @game }

  leader = duel.sunny_seat(at)
  secret = try prompter.ask(@game, at, leader)
  reply = try prompter.ask(@game, at, leader.other())
  (by_first, by_second) = leader.in_order(secret, reply)
  @game.fly(at, by_first, by_second)
}
