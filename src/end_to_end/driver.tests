// Runs the real main on a simulated machine, through a pipe or at a terminal, and reads what it
// prints. The tests in this folder all play through these.
import random
import server/scenarios { HostProcess, becomes_true, run_command, start_command }
import ../flight { Maneuver }
import ../main

pub fn with_game(scene: fn()) { scenarios.run(main.main, autostart: false, scene) }

pub fn play(arguments: Str, input: [u8]) -> Text {
  run = run_command(arguments, input: input)
  expect run.exit_code == 0 and run.stderr == ""
  run.stdout
}

// A wingover can always be flown, so this gets through a whole duel.
pub const wingovers = "w\n".repeat(24)

// Enough keys for a whole duel. They're typed blindly, so many are refused, and the rest fly every
// kind of maneuver.
pub fn blind_keys(seed: Int) -> List<Text> {
  var rng = random.new(seed)
  List.filled_by(300, _ => "{Maneuver.all[rng.below(Maneuver.all.size)].key}")
}

pub fn lines_starting(output: Str, prefix: Str) -> List<Text> {
  output.lines().filter(line => line.starts_with(prefix)).map(line => "{line}")
}

pub fn maneuvers_of(name: Str, output: Str) -> List<Text> {
  lines_starting(output, "{name}: ").map(line => "{line[name.size + 2..].cut(',').0}")
}

pub const hint_start = "The ace might fly "

pub fn hints_in(output: Str) -> List<Text> { lines_starting(output, hint_start) }

// Everything fits on this many rows, so the only waits are for briefings and photographs.
pub const tall = 60

pub fn expect_prompt(game: HostProcess, prompt: Str) {
  expect becomes_true(1s, () => game.terminal_output().trim_end().ends_with(prompt))
}

pub fn start_at_terminal(arguments: Str, rows: Int) -> HostProcess {
  game = start_command(arguments, has_terminal: true)
  game.resize(80, rows)
  expect_prompt(game, "(Press Enter.)")
  game
}

// Types a line, and returns what the game prints before it next stops.
pub fn answer(game: HostProcess, line: Str) -> Text {
  seen = game.terminal_output().size
  game.type_text("{line}\n")
  expect becomes_true(1s, () => game.terminal_output().size > seen)
  game.terminal_output()[seen..].replace("\r\n", "\n")
}

// Types quit or ends the input, and returns all that the game prints before it exits.
pub fn leave(game: HostProcess, by_quitting: Bool) -> Text {
  seen = game.terminal_output().size
  if by_quitting { game.type_text("quit\n") } else { game.close_input() }
  expect game.wait_for_exit(1s) == 0
  game.terminal_output()[seen..].replace("\r\n", "\n")
}

// Flies at a terminal, and presses Enter whenever it's asked to before a turn.
pub fn fly_wingovers(game: HostProcess, turns: Int = 24) {
  expect_prompt(game, "(Press Enter.)")
  for turn in 1..=turns {
    if game.terminal_output().trim_end().ends_with("(Press Enter.)") { game.type_text("\n") }
    expect_prompt(game, "help, quit)")
    game.type_text("w\n")
    expect becomes_true(1s, () => lines_starting(game.terminal_output(), "You: ").size == turn)
  }
}

// Ann has the sun in the first pass of each sky, and Bob in the second.
pub fn in_picking_order(by_ann: [Text], by_bob: [Text]) -> List<Text> {
  var lines = List<Text>()
  for turn, hers in by_ann {
    lines += if turn / 4 % 2 == 0 { [hers, by_bob[turn]] } else { [by_bob[turn], hers] }
  }

  lines
}

pub fn against_wingovers(by_bob: Str) -> List<Text> {
  in_picking_order(List.filled(24, "w"), by_bob.words().map(key => "{key}"))
}
