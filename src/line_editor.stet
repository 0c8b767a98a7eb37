// Turns keys into lines, as a terminal does when it isn't in raw mode.
import unix { SignalKind }

pub type Key =
  | enter
  | backspace
  | erase_word
  | erase_line
  | end
  | signal(SignalKind)
  | suspend
  | other

table key_for(byte: u8) -> Key {
  '\r' or '\n' => :enter
  0x7f or 0x08 => :backspace
  0x17         => :erase_word     // Ctrl-W
  0x15         => :erase_line     // Ctrl-U
  0x04         => :end            // Ctrl-D
  0x03         => :signal(:int)   // Ctrl-C
  0x1c         => :signal(:quit)  // Ctrl-backslash
  0x1a         => :suspend        // Ctrl-Z
  else         => :other
}

// `line` is the one that's being typed, and `entered` has the finished ones that haven't been taken
// yet, with none for the end of the input.
pub type LineEditor { line: List<u8>, previous: Key, entered: Deque<List<u8>?> }

pub fn LineEditor.new() -> LineEditor {
  LineEditor { line: [], previous: :enter, entered: Deque() }
}

// Returns the key, since it's up to the caller to act on a signal or to suspend the game.
pub fn LineEditor.press(edit self, byte: u8) -> Key {
  key = key_for(byte)
  match key {
    :enter => @entered.push_back(replace(edit @line, []))
    :backspace => @line.truncate(last_char_start(@line))
    :erase_word => @line.truncate(last_word_start(@line))
    :erase_line | :suspend => @line.clear()
    :end => if @line.is_empty() or @previous is :end { @entered.push_back(none) }
    :signal(_) => {}
    :other => @line.push(byte)
  }

  @previous = key
  key
}

pub fn LineEditor.has_entry(self) -> Bool { not @entered.is_empty() }

// Returns the oldest finished line, or none if the input ended there.
pub fn LineEditor.take_entry(edit self) -> List<u8>? { try @entered.pop_front() }

// In UTF-8, a byte from 0x80 to 0xbf continues a character.
fn last_char_start(line: [u8]) -> Size {
  line.find_last_where(byte => byte is not 0x80..=0xbf) else 0
}

fn last_word_start(line: [u8]) -> Size {
  if line.trim_end().find_last_where(byte => byte.is_space()) is some(space) {
    space + 1
  } else {
    0
  }
}
