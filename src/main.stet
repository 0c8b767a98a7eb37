// Framed in the Rainbow: reads the player's lines, and prints the duel.
import cli
import io
import random
import ./briefing
import ./command
import ./computer { Skill }
import ./duel { Duel, Turn }
import ./flight { Maneuver }
import ./pager { Pager }
import ./screen

// A flying duel in which you photograph your rival inside your own rainbow.
data Options {
  rival: Skill = :rookie,  // how good the computer is
  seed: u64?,              // fly the same skies again
}

Options is cli.Cli { rival as "--rival" }

// There's no other way to fly a turn or to consult the computer, so play_turn's claims cover them
// all.
claim never uses Duel.fly except [play_turn]
claim never uses computer.choose except [play_turn]

// All of the duel's text goes through the pager, which has to count every row.
claim never uses Console except [Pager.show, Pager.show_ending, Pager.ask, cli.read, cli.report]

// The rival is the one that the player asked for.
claim before play_turn(skill: flown) {
  any cli.read<Options>(_, _, _, _, _) returned options { flown == options.rival }
}

const question = "Your maneuver? (or: look KEY, help, quit)"

// Asks until the player names a maneuver that can be flown. Returns none if the player leaves.
fn ask(game: Duel, at: Int, edit pager: Pager) -> Maneuver? {
  claim if succeeds and result is some(maneuver) { game.passes[at].player.plane.can_fly(maneuver) }

  // A mistake, a look or a request for help neither flies a maneuver nor ends the duel.
  claim if succeeds and result is some(maneuver) { last command.parse returned :fly(maneuver) }
  claim if succeeds and result is none {
    last command.parse returned :quit
      or last io.Reader.read_line returned none
      or (last io.Reader.read_line returned some(typed) and command.is_quit(typed))
  }

  // What's parsed is the line that was just typed, for the player's own plane, and never one that
  // was typed at a wait.
  claim before command.parse(typed, plane) {
    last io.Reader.read_line returned some(typed)
      and last Pager.ask(_, prompt) returned some(typed)
      and prompt == question
      and plane == game.passes[at].player.plane
  }

  // The player is only shown the pass that's being flown.
  claim before screen.board(shown, position) { shown == game and position == at }
  claim before screen.preview(shown, maneuver) {
    shown == game.passes[at] and last command.parse returned :look(maneuver)
  }

  now = game.passes[at]
  var reply: List<Text> = ["\n{screen.board(game, at, :player, none)}"]
  while pager.show(reply) {
    line = try pager.ask(question)
    order = command.parse(line, now.player.plane) catch mistake {
      reply = [mistake.advice()]
      continue
    }

    reply = match order {
      :fly(maneuver) => return maneuver
      :look(maneuver) => ["\n{screen.preview(now, maneuver)}"]
      :redraw => ["\n{screen.board(game, at, :player, none)}"]
      :help => briefing.help().split_text("\n\n").map(paragraph => "\n{paragraph}")
      :quit => return none
    }
  }

  none
}

// Returns none if the player leaves.
fn play_turn(
  edit game: Duel,
  at: Int,
  skill: Skill,
  edit rng: random.Rng,
  edit pager: Pager,
) -> Turn? {
  proved require game.current() == at

  // The computer commits before the player is asked, and never gets to think again.
  claim before ask(_, _, _) { computer.choose returned _ }
  claim computer.choose.calls.size <= 1
  claim before Duel.fly(by_computer: flown) { computer.choose returned flown }

  // Both pick for the pass as it stands, and nothing is printed here that could give the pick away.
  claim before computer.choose(seen, level, _) { seen == (old game).passes[at] and level == skill }
  claim before ask(shown, position, _) { shown == old game and position == at }
  claim never uses Console except [ask]

  // One turn is flown, with the player's own maneuver, or none at all if the player leaves.
  claim before Duel.fly(by_player: flown) { last ask returned some(flown) }
  claim Duel.fly.calls.size <= 1
  claim if succeeds and result is some(turn) { Duel.fly returned turn } else { game == old game }

  secret = computer.choose(game.passes[at], skill, edit rng)
  maneuver = try ask(game, at, edit pager)
  game.fly(at, maneuver, secret)
}

fn main() -> u8 {
  options = cli.read<Options>("rainbow") catch e { return cli.report(e) }
  seed = options.seed else u64(Random.below(1_000_000))
  var rng = random.new(seed), pager = Pager()
  var game = Duel(edit rng), has_new_photo = false
  var is_playing = pager.show([briefing.welcome])
  while is_playing and game.current() is some(at) {
    is_new_pass = game.passes[at].turn == 1
    if is_new_pass and not pager.show(["\n{briefing.new_pass(at)}"]) { break }
    if (is_new_pass or has_new_photo) and not pager.wait() { break }
    turn = play_turn(edit game, at, options.rival, edit rng, edit pager) else break
    is_playing = pager.show(["\n{screen.report(turn, none)}"])
    has_new_photo = turn.photo is not none
  }

  // The duel is over, so the album and the verdict follow whatever the player answers.
  is_over = game.current() is none
  if is_over and has_new_photo and not pager.wait() { pager.stop_waiting() }
  outcome: Text = if is_over {
    screen.verdict(game.score(:player), game.score(:computer), none)
  } else {
    "You land early."
  }

  farewell = "\n{outcome}\nTo fly these skies again, add --seed {seed}"
  pager.show_ending([""] + screen.album(game.album, none) + [farewell])
  0
}
