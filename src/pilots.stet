// Who's flying, and how the game speaks of each pilot.
import ./computer { Skill }
import ./seats { Seat }

// One person against the computer, or two who share the keyboard.
pub type Lineup = solo(Skill) | pair(Names)

pub type Name = Text
  where 1 <= it.size <= 10 and it.bytes.all(byte => byte is 'A'..='Z' | 'a'..='z')

pub data Names { first: Name, second: Name } where not first.equals_no_case_ascii(second)

pub Names is Shown {
  fn text(self) -> Text { "{@first},{@second}" }
}

pub Names is FromText {
  misfit = "takes two different names of 1 to 10 letters, such as Ann,Bob"

  fn read(text: Str) -> Names? {
    (before, after) = text.cut(',')
    first = try Name.of(before)
    second = try Name.of(try after)
    if first.equals_no_case_ascii(second) { none } else { Names { first, second } }
  }
}

pub fn Names.at(self, seat: Seat) -> Text {
  if seat is :first { @first } else { @second }
}

// All the words that depend on who's in a seat.
pub data Wording {
  name: Text,
  your: Text,         // begins a question for this pilot
  has_the_sun: Text,  // ends the briefing for a pass
  photographs: Text,  // begins the news of this pilot's photograph
  has_in_ring: Text,  // begins the news of a photograph that lacked only rain
  wins: Text,         // comes before the totals in the verdict
  cheer: Text,        // comes after them
}

pub fn Lineup.wording(self, seat: Seat) -> Wording {
  match self {
    :solo(_) => if seat is :first { for_player() } else { for_computer() }
    :pair(names) => for_named_pilot(names.at(seat), names.at(seat.other()))
  }
}

fn for_player() -> Wording {
  Wording {
    name: "You",
    your: "Your",
    has_the_sun: "You have the sun at your back, so go and get the picture.",
    photographs: "You photograph the rival",
    has_in_ring: "The rival was in your ring",
    wins: "You win",
    cheer: "!",
  }
}

fn for_computer() -> Wording {
  Wording {
    name: "Rival",
    your: "Your",
    has_the_sun: "The rival has the sun, so hide.",
    photographs: "The rival photographs you",
    has_in_ring: "You were in the rival's ring",
    wins: "The rival wins",
    cheer: ".",
  }
}

fn for_named_pilot(name: Str, rival: Str) -> Wording {
  Wording {
    name,
    your: "{name}, your",
    has_the_sun: "{name} has the sun.",
    photographs: "{name} photographs {rival}",
    has_in_ring: "{rival} was in {name}'s ring",
    wins: "{name} wins",
    cheer: "!",
  }
}

// The seat's name, padded to the longer of the two and one space.
pub fn Lineup.label(self, seat: Seat) -> Text {
  name = @wording(seat).name
  name.pad_end(max(name.size, @wording(seat.other()).name.size) + 1)
}
