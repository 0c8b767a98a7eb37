// Framed in the Rainbow: leads the pilots through a duel, from the welcome to the verdict.
import cli
import unix { Terminal }
import ./adviser { Adviser }
import ./briefing
import ./computer
import ./duel { Duel }
import ./keyboard { Keyboard }
import ./options { Setup }
import ./pager { Pager }
import ./printer
import ./prompter { Prompter }
import ./screen
import ./session { Session }

// There's no other way to fly a turn or to consult the computer, so these functions' claims cover
// them all.
claim never uses Duel.fly except [Session.play_solo_turn, Session.play_shared_turn]
claim never uses computer.choose except [Session.play_solo_turn, Adviser.hint]
claim never uses Adviser.hint except [Prompter.ask]

// All of the duel's text goes through the pager, which has to count every row, and then through the
// printer, which mustn't keep the game from seeing Ctrl-C.
claim never uses Console except [Pager.show, Pager.show_ending, Pager.ask, cli.read, cli.report]
claim never uses Console except [printer.print, cli.read, cli.report]

// The rival is the one that the player asked for, and two pilots never fly against the computer.
claim before Session.play_solo_turn(skill: flown) {
  any options.read returned setup { setup.lineup == :solo(flown) }
}

claim before Session.play_shared_turn(_, _, _) {
  any options.read returned setup { setup.lineup is :pair(_) }
}

// Whoever is asked for a maneuver is called by the name that was given, if any.
claim before Prompter.ask(prompter, _, _, _) {
  any options.read returned setup { prompter.lineup == setup.lineup }
}

// Against the computer, the terminal's mode is never touched, so typing is shown.
claim never uses Terminal.set_input_mode except [
  keyboard.hide_while,
  Keyboard.read_line,
  Keyboard.watch_for_signal,
]

claim before keyboard.hide_while(_) {
  any options.read returned setup { setup.lineup is :pair(_) }
}

fn play_duel(setup: Setup, take keys: Keyboard) {
  lineup = setup.lineup
  seed = setup.seed else u64(Random.below(1_000_000))
  var session = Session(seed), prompter = Prompter(lineup, seed, keys), has_new_photo = false
  var is_playing = prompter.pager.show([briefing.welcome])
    and (lineup is :solo(_) or prompter.pager.show(["\n{briefing.sharing}"]))
  while is_playing and session.game.current() is some(at) {
    is_new_pass = session.game.passes[at].turn == 1
    if is_new_pass and not prompter.pager.show(["\n{briefing.new_pass(at, lineup)}"]) { break }
    if (is_new_pass or has_new_photo) and not prompter.pager.wait() { break }
    turn = session.play_turn(at, edit prompter) else break
    is_playing = prompter.pager.show(["\n{screen.report(turn, lineup)}"])
    has_new_photo = turn.photo is not none
  }

  // If the duel is over, the album and the verdict follow whatever is typed at this wait.
  is_over = session.game.current() is none
  if is_over and has_new_photo and not prompter.pager.wait() { prompter.pager.stop_waiting() }
  prompter.pager.show_ending(screen.ending(session.game, lineup, seed))
}

fn main() -> u8 {
  setup = options.read() catch e { return cli.report(e) }
  if setup.lineup is :pair(_) and Terminal.is_terminal(:input) {
    keyboard.hide_while(keys => play_duel(setup, keys))
  } else {
    play_duel(setup, Keyboard())
  }

  0
}
