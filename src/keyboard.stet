// Reads lines, and can keep them off the screen. While it does, the terminal passes on every key,
// so the editing keys and the signal keys are acted on here.
import io
import tasks
import unix { SignalKind, Terminal }
import ./line_editor { Key, LineEditor }
import ./raw_mode

// The editor is only used while typing is hidden.
pub type Keyboard {
  input: io.Reader,
  pub readonly is_hidden: Bool,
  editor: LineEditor = LineEditor(),
}

pub fn Keyboard.new() -> Keyboard { Keyboard { input: io.stdin(), is_hidden: false } }

// Runs `play` with a keyboard that shows nothing. The input has to be a terminal.
pub fn hide_while<E>(play: fn(take Keyboard) fails E) {
  raw_mode.run(() => play(Keyboard { input: io.stdin(), is_hidden: true }))
}

// Returns none at the end of the input.
pub fn Keyboard.read_line(edit self) -> List<u8>? {
  claim never uses Console
  claim @is_hidden == old @is_hidden

  // Unless typing is hidden, this reads one line of the input, and returns it as it is.
  claim if not old @is_hidden { Terminal.set_input_mode never called }
  claim if not old @is_hidden { io.Reader.read_line.calls.size <= 1 }
  claim if succeeds and not old @is_hidden { last io.Reader.read_line returned result }

  if not @is_hidden { return @input.read_line() }

  while not @editor.has_entry() {
    key = try @read_key()
    if key is :signal(signal) { raw_mode.stop(signal) }
  }

  @editor.take_entry()
}

// Reads keys until one is for a signal. Returns none if it's canceled first.
pub fn Keyboard.watch_for_signal(edit self) -> SignalKind? {
  proved require @is_hidden
  claim @is_hidden

  while not tasks.is_canceled() {
    // If the input has ended or failed, the next read_line finds that too.
    key = @read_key() catch io.Error(_) { none }
    if key is some(:signal(signal)) { return signal }
    if key is none { _ = tasks.sleep(forever) }
  }

  none
}

// Reads a key and acts on it, except that a signal is left to the caller. Returns none if the
// terminal has no more.
fn Keyboard.read_key(edit self) -> Key? {
  if @input.fill(1) == 0 { return none }
  byte = @input.buffered()[0]
  @input.skip(1)
  key = @editor.press(byte)
  if key is :suspend { raw_mode.suspend() }
  key
}
