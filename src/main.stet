// Framed in the Rainbow: reads the player's lines, and prints the duel.
import cli
import io
import random
import unix { Terminal }
import ./briefing
import ./command
import ./computer { Skill }
import ./duel { Duel, Turn }
import ./flight { Maneuver }
import ./screen

// A flying duel in which you photograph your rival inside your own rainbow.
data Options {
  rival: Skill = :rookie,  // how good the computer is
  seed: u64?,              // fly the same skies again
}

Options is cli.Cli { rival as "--rival" }

// There's no other way to fly a turn or to consult the computer, so play_turn's claims cover them
// all.
claim never uses Duel.fly except [play_turn]
claim never uses computer.choose except [play_turn]

// The rival is the one that the player asked for.
claim before play_turn(skill: flown) {
  any cli.read<Options>(_, _, _, _, _) returned options { flown == options.rival }
}

// Asks until the player names a maneuver that can be flown. Returns none if the player leaves.
fn ask(game: Duel, at: Int, edit input: io.Reader) -> Maneuver? {
  claim if succeeds and result is some(maneuver) { game.passes[at].player.plane.can_fly(maneuver) }

  // A mistake, a look or a request for help neither flies a maneuver nor ends the duel.
  claim if succeeds and result is some(maneuver) { last command.parse returned :fly(maneuver) }
  claim if succeeds and result is none {
    last command.parse returned :quit or last io.Reader.read_line returned none
  }

  // What's parsed is the line that was just typed, for the player's own plane.
  claim before command.parse(typed, plane) {
    last io.Reader.read_line returned some(typed) and plane == game.passes[at].player.plane
  }

  // The player is only shown the pass that's being flown.
  claim before screen.board(shown, position) { shown == game and position == at }
  claim before screen.preview(shown, maneuver) {
    shown == game.passes[at] and last command.parse returned :look(maneuver)
  }

  now = game.passes[at]
  Console.print("\n{screen.board(game, at)}")
  loop {
    Console.print("Your maneuver? (or: look KEY, help, quit)")
    line = try input.read_line()
    order = command.parse(line, now.player.plane) catch mistake {
      Console.print(mistake.advice())
      continue
    }

    match order {
      :fly(maneuver) => return maneuver
      :look(maneuver) => Console.print("\n{screen.preview(now, maneuver)}")
      :redraw => Console.print("\n{screen.board(game, at)}")
      :help => Console.print("\n{briefing.help()}")
      :quit => return none
    }
  }
}

// The chart or the album fills a small terminal, so this gives the player time to read what came
// before it. Returns false if the player leaves.
fn pause(edit input: io.Reader) -> Bool {
  if not Terminal.is_terminal(:input) { return true }
  Console.print("(Press Enter.)")
  input.read_line() is some(line) and not command.is_quit(line)
}

// Returns none if the player leaves.
fn play_turn(
  edit game: Duel,
  at: Int,
  skill: Skill,
  edit rng: random.Rng,
  edit input: io.Reader,
) -> Turn? {
  proved require game.current() == at

  // The computer commits before the player is asked, and never gets to think again.
  claim before ask(_, _, _) { computer.choose returned _ }
  claim computer.choose.calls.size <= 1
  claim before Duel.fly(by_computer: flown) { computer.choose returned flown }

  // Both pick for the pass as it stands, and nothing is printed here that could give the pick away.
  claim before computer.choose(seen, level, _) { seen == (old game).passes[at] and level == skill }
  claim before ask(shown, position, _) { shown == old game and position == at }
  claim never uses Console except [ask]

  // One turn is flown, with the player's own maneuver, or none at all if the player leaves.
  claim before Duel.fly(by_player: flown) { last ask returned some(flown) }
  claim Duel.fly.calls.size <= 1
  claim if succeeds and result is some(turn) { Duel.fly returned turn } else { game == old game }

  secret = computer.choose(game.passes[at], skill, edit rng)
  maneuver = try ask(game, at, edit input)
  game.fly(at, maneuver, secret)
}

fn main() -> u8 {
  options = cli.read<Options>("rainbow") catch e { return cli.report(e) }
  seed = options.seed else u64(Random.below(1_000_000))
  var rng = random.new(seed), input = io.stdin()
  var game = Duel(edit rng), has_new_photo = false
  Console.print(briefing.welcome)
  while game.current() is some(at) {
    is_new_pass = game.passes[at].turn == 1
    if is_new_pass { Console.print("\n{briefing.new_pass(at)}") }
    if (is_new_pass or has_new_photo) and not pause(edit input) { break }
    turn = play_turn(edit game, at, options.rival, edit rng, edit input) else break
    Console.print("\n{screen.report(turn)}")
    has_new_photo = turn.photo is not none
  }

  // The duel is over, so the album and the verdict follow whatever the player answers.
  if game.current() is none and has_new_photo { _ = pause(edit input) }
  Console.print("\n{screen.album(game.album)}\n")
  if game.current() is none {
    Console.print(screen.verdict(game.score(:player), game.score(:computer)))
  } else {
    Console.print("You land early.")
  }

  Console.print("To fly these skies again, add --seed {seed}")
  0
}
