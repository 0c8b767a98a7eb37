// Reads the command line.
import cli
import ./computer { Skill }
import ./pilots { Lineup, Names }

// A flying duel in which you photograph your rival inside your own rainbow.
data Options {
  rival: Skill = :rookie,  // the computer's skill
  pilots: Names?,          // two people share the keyboard, as in --pilots Ann,Bob
  seed: u64?,              // fly the same skies again
}

Options is cli.Cli { rival as "--rival", pilots as "--pilots A,B" }

// The duel that was asked for. With no seed, any skies will do.
pub data Setup { lineup: Lineup, seed: u64? }

pub fn read() -> Setup {
  // Two pilots fly if they're named, and otherwise the rival is the one that was asked for.
  claim if succeeds {
    any cli.read<Options>(_, _, _, _, _) returned given {
      match result.lineup {
        :solo(skill) => given.pilots is none and skill == given.rival
        :pair(names) => given.pilots == names
      }
    }
  }

  given = read_options()
  lineup: Lineup = if given.pilots is some(names) { :pair(names) } else { :solo(given.rival) }
  Setup { lineup, seed: given.seed }
}

// cli can't tell `--rival rookie` from its default. Nor would it name --pilots in its error for a
// bad --rival, or for a stray word as in `--pilots Ann Bob`.
fn read_options() -> Options {
  if is_given("--pilots") and is_given("--rival") {
    fail cli.invalid("rainbow", "--pilots can't be used with --rival")
  }

  cli.read<Options>("rainbow") catch e {
    if e.reason is not :no_operands or not is_given("--pilots") { fail e }
    fail cli.invalid("rainbow", "--pilots takes two names and a comma, with no spaces")
  }
}

fn is_given(option: Str) -> Bool { Env.args().any(word => word.cut('=').0 == option) }
