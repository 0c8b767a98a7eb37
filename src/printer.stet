// Writes the game's text to standard output.
import system { Stdout }
import tasks
import ./keyboard { Keyboard }
import ./raw_mode

// Prints a block of text, and ends its last line.
pub fn print(block: Str, edit keys: Keyboard) {
  // While typing is hidden, only the game can act on Ctrl-C or a signal. Console.print would keep
  // it from that for as long as the output goes unread.
  claim if old keys.is_hidden { Console.print never called }

  if keys.is_hidden { print_in_raw_mode(block, edit keys) } else { Console.print(block) }
}

// Ctrl-C is only a key in raw mode, so the keys are read for as long as the output is held up.
fn print_in_raw_mode(block: Str, edit keys: Keyboard) {
  proved require keys.is_hidden

  // The terminal doesn't go back to the left margin by itself.
  text = "{block}\n".replace("\n", "\r\n")
  typed = tasks.cancel_when(
    () => keys.watch_for_signal(),
    () => {
      // If it's canceled, the rest gets no time to finish. If the pipe is closed or the disk is
      // full, an ordinary write has the runtime deal with that as it does for any print.
      if Stdout.write_unbuffered(text, more_ms: 0) is :failed(_) { Stdout.write(text) }
    },
  )

  if typed is some(signal) { raw_mode.stop(signal) }
  if tasks.is_canceled() { fail system.FsError.canceled }
}
