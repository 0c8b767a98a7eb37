// Prints the game's text and reads the pilots' lines. At a terminal, it waits for Enter wherever a
// line would otherwise scroll off unread.
//
// Text comes in blocks, which a wait never splits. A block may begin with a blank line.
import unix { Terminal }
import ./command
import ./keyboard { Keyboard }
import ./printer

// A board just fits, with its prompt and the line that's typed.
const least_height = 24

// `unread` counts the rows from the first line of text since the player last typed.
pub type Pager { keyboard: Keyboard, may_wait: Bool, unread: Size = 0 }

pub fn Pager.new(take keyboard: Keyboard) -> Pager {
  Pager { keyboard, may_wait: Terminal.is_terminal(:input) }
}

// Returns false, without printing the rest, if the player leaves at a wait.
pub fn Pager.show(edit self, blocks: [Text]) -> Bool {
  for block in blocks {
    if not @make_room(block, :prompt) { return false }
    @print(block)
  }

  true
}

// Shows the program's last words. There's nothing left to leave, so quit only ends the waits.
pub fn Pager.show_ending(edit self, blocks: [Text]) {
  for index, block in blocks {
    if not @make_room(block, if index == blocks.size - 1 { :shell } else { :prompt }) {
      @stop_waiting()
    }

    @print(block)
  }
}

// Returns none at the end of the input.
pub fn Pager.ask(edit self, prompt: Str) -> List<u8>? {
  @print(prompt)
  line = @keyboard.read_line()
  @unread = 0
  if line is none { @stop_waiting() }
  line
}

// Gives the player time to read what's on the screen. Returns false if the player leaves.
pub fn Pager.wait(edit self) -> Bool {
  if not @may_wait { return true }
  @ask("(Press Enter.)") is some(line) and not command.is_quit(line)
}

pub fn Pager.stop_waiting(edit self) { @may_wait = false }

// What has to fit below a block: a prompt and the line that's typed, or just the shell's prompt.
table Footer | rows: Int {
  prompt     | 2
  shell      | 1
}

// Waits if the block wouldn't fit below what's unread. Returns false if the player leaves.
fn Pager.make_room(edit self, block: Str, footer: Footer) -> Bool {
  if not @may_wait or @unread_after(block) + footer.rows <= height() { return true }
  @wait()
}

fn Pager.print(edit self, block: Str) {
  printer.print(block, edit @keyboard)
  @unread = @unread_after(block)
}

// Blank lines at the top may scroll off.
fn Pager.unread_after(self, block: Str) -> Size {
  printed = "{block}\n"
  if @unread == 0 { printed.trim_start().count("\n") } else { @unread + printed.count("\n") }
}

fn height() -> Int {
  if Terminal.size(:input) is :ok(_, rows) { max(rows, least_height) } else { least_height }
}
