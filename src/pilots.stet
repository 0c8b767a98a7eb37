// The names of two people who share the keyboard, and what each seat is called.
import ./seats { Seat }

pub type Name = Text
  where 1 <= it.size <= 10 and it.bytes.all(byte => byte is 'A'..='Z' | 'a'..='z')

pub data Names { first: Name, second: Name } where not first.equals_no_case_ascii(second)

pub Names is Shown {
  fn text(self) -> Text { "{@first},{@second}" }
}

pub Names is FromText {
  misfit = "takes two different names of 1 to 10 letters, such as Ann,Bob"

  fn read(text: Str) -> Names? {
    (before, after) = text.cut(',')
    first = try Name.of(before)
    second = try Name.of(try after)
    if first.equals_no_case_ascii(second) { none } else { Names { first, second } }
  }
}

pub fn Names.at(self, seat: Seat) -> Text {
  if seat is :first { @first } else { @second }
}

// There are no names in a duel against the computer.
pub fn name(seat: Seat, names: Names?) -> Text {
  if names is some(both) { return both.at(seat) }
  if seat is :first { "You" } else { "Rival" }
}

// The name, padded to the longer of the two and one space.
pub fn label(seat: Seat, names: Names?) -> Text {
  name(seat, names).pad_end(max(name(:first, names).size, name(:second, names).size) + 1)
}
