// Framed in the Rainbow: reads the player's lines, and prints the duel.
import cli
import io
import random
import ./briefing
import ./command
import ./computer { Skill }
import ./duel { Duel }
import ./flight { Maneuver }
import ./screen

// A flying duel in which you photograph your rival inside your own rainbow.
data Options {
  rival: Skill = :rookie,  // how good the computer is
  seed: u64?,              // fly the same skies again
}

Options is cli.Cli { rival as "--rival" }

// Asks until the player names a maneuver that can be flown. Returns none if the player leaves.
fn ask(game: Duel, at: Int, edit input: io.Reader) -> Maneuver? {
  claim if succeeds and result is some(maneuver) { game.passes[at].player.plane.can_fly(maneuver) }

  now = game.passes[at]
  Console.print("\n{screen.board(game, at)}")
  loop {
    Console.print("Your maneuver? (or: look KEY, help, quit)")
    line = try input.read_line()
    order = command.parse(line, now.player.plane) catch mistake {
      Console.print(mistake.advice())
      continue
    }

    match order {
      :fly(maneuver) => return maneuver
      :look(maneuver) => Console.print("\n{screen.preview(now, maneuver)}")
      :redraw => Console.print("\n{screen.board(game, at)}")
      :help => Console.print("\n{briefing.help()}")
      :quit => return none
    }
  }
}

// Returns false if the player leaves.
fn play_turn(
  edit game: Duel,
  at: Int,
  skill: Skill,
  edit rng: random.Rng,
  edit input: io.Reader,
) -> Bool {
  proved require game.current() == at

  // The computer commits before the player is asked, and never gets to think again.
  claim before ask(_, _, _) { computer.choose returned _ }
  claim computer.choose.calls.size <= 1
  claim before Duel.fly(by_computer: flown) { computer.choose returned flown }

  secret = computer.choose(game.passes[at], skill, edit rng)
  maneuver = ask(game, at, edit input) else return false
  Console.print("\n{screen.report(game.fly(at, maneuver, secret))}")
  true
}

fn main() -> u8 {
  options = cli.read<Options>("rainbow") catch e { return cli.report(e) }
  seed = options.seed else u64(Random.below(1_000_000))
  var rng = random.new(seed), input = io.stdin()
  var game = Duel(edit rng)
  Console.print(briefing.welcome)
  while game.current() is some(at) {
    if game.passes[at].turn == 1 { Console.print("\n{briefing.new_pass(at)}") }
    if not play_turn(edit game, at, options.rival, edit rng, edit input) { break }
  }

  Console.print("\n{screen.album(game.album)}\n")
  if game.current() is none {
    Console.print(screen.verdict(game.score(:player), game.score(:computer)))
  } else {
    Console.print("You land early.")
  }

  Console.print("To fly these skies again, add --seed {seed}")
  0
}
