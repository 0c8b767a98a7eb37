// Judges the game's waits from what reached a terminal. Like the referee, it uses none of the
// game's code.

pub const wait_line = "(Press Enter.)\n"

// What the game printed before it next stopped, and how tall the terminal was.
pub data Page { text: Text, rows: Int }

// Blank lines at the top may scroll off, and the cursor needs a row at the bottom.
fn rows_needed(text: Str) -> Int { text.trim_start().count("\n") + 1 }

fn is_album_entry(text: Str) -> Bool {
  labels = ["You   +", "Rival +", "Ann +", "Bob +", "Alexandria +", "Maximilian +"]
  labels.any(label => text.starts_with(label))
}

// The start of a page, up to the first place where a wait is allowed: before a blank line or an
// entry of the album. Unless it ends the game, it has to be followed by a prompt of some kind.
fn shortest_page(text: Str) -> Text {
  var page = ""
  for index, line in text.lines() {
    is_prompt = line.contains("our maneuver? (or: ") or "{line}\n" == wait_line
    if index > 0 and (line == "" or is_album_entry(line) or is_prompt) { return page + wait_line }
    page.add("{line}\n")
  }

  page
}

fn always_waits(text: Str) -> Bool {
  ["\nCLICK!", "\nA new sky", "\nThe same sky"].any(start => text.contains(start))
}

// Every line is on the screen when the game stops, and each wait is needed and splits nothing.
pub fn expect_readable(pages: [Page]) {
  for index, page in pages {
    rows = max(page.rows, 24)
    expect rows_needed(page.text) <= rows
    expect page.text.lines().all(line => line.char_count() <= 80)

    if always_waits(page.text) {
      expect page.text.ends_with(wait_line) and not page.text.contains("\n==")
    }

    if page.text.strip_suffix(wait_line) is some(read) {
      next = pages[index + 1].text
      expect next.starts_with("\n") or is_album_entry(next)
      expect always_waits(read) or rows_needed(read + shortest_page(next)) > rows
    }
  }
}
