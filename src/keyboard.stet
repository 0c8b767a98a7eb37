// Reads lines, and can keep them off the screen.
//
// Typing is hidden by the terminal's raw mode, because in :no_echo, Ctrl-C does nothing until
// Enter. So the editing keys and the signal keys, which a terminal usually handles, are handled
// here.
import io
import sockets
import system { Stdout }
import tasks
import unix { SignalKind, Terminal }
import ./line_editor { Key, LineEditor }

// The editor is only used while typing is hidden.
pub type Keyboard {
  input: io.Reader,
  pub readonly is_hidden: Bool,
  editor: LineEditor = LineEditor(),
}

pub fn Keyboard.new() -> Keyboard { Keyboard { input: io.stdin(), is_hidden: false } }

// Runs `play` with a keyboard that shows nothing. The input has to be a terminal.
pub fn hide_while<E>(play: fn(take Keyboard) fails E) {
  // The terminal's mode is restored when the program ends, but not if a signal kills it outright.
  // In the background, `hide` stops the game until `fg`, and only gives up for a signal that's
  // caught by until_signal. With receive_signals, `kill %1` would leave it stopped.
  (failure, received) = sockets.until_signal([:int, :quit, :term, :hup], 2s, () => {
    keep_hidden(() => play(Keyboard { input: io.stdin(), is_hidden: true })) catch e {
      return some(e)
    }

    none
  })

  // A signal makes the game fail at its next wait, which isn't worth a message.
  if received is some(signal) { stop(signal) }
  if take failure is some(e) { fail e }
}

// A shell shows typing while the game is stopped, so that's undone when it continues.
fn keep_hidden<E>(play: fn() fails E) {
  sockets.receive_signals([:cont], signals => {
    hide()
    tasks.cancel_when(play, () => {
      while signals.next() is not none {
        hide() catch _ { return }  // The terminal has gone, or a signal has come.
      }
    })
  })
}

fn hide() {
  if Terminal.set_input_mode(:raw) is :failed(reason) { fail reason }
}

fn stop(signal: SignalKind) -> never {
  sockets.Signals.exit_with_signal(signal)
  tasks.quit(signal.exit_code())
}

fn suspend() {
  _ = Terminal.set_input_mode(:stopped)
  hide()
}

// Returns none at the end of the input.
pub fn Keyboard.read_line(edit self) -> List<u8>? {
  claim never uses Console
  claim @is_hidden == old @is_hidden

  // Unless typing is hidden, this reads one line of the input, and returns it as it is.
  claim if not old @is_hidden { Terminal.set_input_mode never called }
  claim if not old @is_hidden { io.Reader.read_line.calls.size <= 1 }
  claim if succeeds and not old @is_hidden { last io.Reader.read_line returned result }

  if not @is_hidden { return @input.read_line() }

  while not @editor.has_entry() {
    key = try @read_key()
    if key is :signal(signal) { stop(signal) }
  }

  @editor.take_entry()
}

// Writes to standard output while typing is hidden. Ctrl-C is then only a key, so the keys are read
// for as long as the output is held up.
pub fn Keyboard.write(edit self, text: Str) {
  proved require @is_hidden
  claim @is_hidden

  typed = tasks.cancel_when(
    () => @watch_for_signal(),
    () => {
      // If it's canceled, the rest gets no time to finish. If the pipe is closed or the disk is
      // full, an ordinary write has the runtime deal with that as it does for any print.
      if Stdout.write_unbuffered(text, more_ms: 0) is :failed(_) { Stdout.write(text) }
    },
  )

  if typed is some(signal) { stop(signal) }
  if tasks.is_canceled() { fail system.FsError.canceled }
}

// Reads keys until one is for a signal. Returns none if it's canceled first.
fn Keyboard.watch_for_signal(edit self) -> SignalKind? {
  while not tasks.is_canceled() {
    // If the input has ended or failed, the next read_line finds that too.
    key = @read_key() catch io.Error(_) { none }
    if key is some(:signal(signal)) { return signal }
    if key is none { _ = tasks.sleep(forever) }
  }

  none
}

// Reads a key and acts on it, except that a signal is left to the caller. Returns none if the
// terminal has no more.
fn Keyboard.read_key(edit self) -> Key? {
  if @input.fill(1) == 0 { return none }
  byte = @input.buffered()[0]
  @input.skip(1)
  key = @editor.press(byte)
  if key is :suspend { suspend() }
  key
}
