// Keeps the terminal in raw mode, which hides typing, and looks after the signals that would
// otherwise leave it that way. :no_echo won't do, because there Ctrl-C does nothing until Enter.
import sockets
import tasks
import unix { SignalKind, Terminal }

// How long the game has to end by itself after a signal, before that signal kills it outright. It
// ends at its next read or write, within milliseconds, so this is only a last resort. It's long
// enough for a busy machine, and short enough that a game that's stuck doesn't seem to ignore kill.
const time_to_stop = 2s

// Runs `play` with the terminal in raw mode.
pub fn run<E>(play: fn() fails E) {
  // The terminal's mode is restored when the program ends, but not if a signal kills it outright.
  // In the background, `hide` stops the game until `fg`, and only gives up for a signal that's
  // caught by until_signal. With receive_signals, `kill %1` would leave it stopped.
  (failure, received) = sockets.until_signal([:int, :quit, :term, :hup], time_to_stop, () => {
    keep_hidden(play) catch e { return some(e) }
    none
  })

  // A signal makes the game fail at its next wait, which isn't worth a message.
  if received is some(signal) { stop(signal) }
  if take failure is some(e) { fail e }
}

// A shell shows typing while the game is stopped, so that's undone when it continues.
fn keep_hidden<E>(play: fn() fails E) {
  sockets.receive_signals([:cont], signals => {
    hide()
    tasks.cancel_when(play, () => {
      while signals.next() is not none {
        hide() catch _ { return }  // The terminal has gone, or a signal has come.
      }
    })
  })
}

fn hide() {
  if Terminal.set_input_mode(:raw) is :failed(reason) { fail reason }
}

pub fn stop(signal: SignalKind) -> never {
  sockets.Signals.exit_with_signal(signal)
  tasks.quit(signal.exit_code())
}

// Gives the terminal back until the game is continued.
pub fn suspend() {
  _ = Terminal.set_input_mode(:stopped)
  hide()
}
