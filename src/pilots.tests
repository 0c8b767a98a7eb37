test "two names of 1 to 10 letters are kept as typed" {
  (first, second) = each(("Ann", "Bob"), ("a", "Z"), ("aLEXANDRIA", "Alexandriz"), ("Al", "Ali"))
  expect Names.read("{first},{second}") == Names { first, second }
}

test "anything else isn't a pair of names" {
  text = each(
    "",
    ",",
    "Ann",
    "Ann,",
    ",Bob",
    "Ann,Bob,",
    "Ann,Bob,Cy",
    "Ann,Ann",
    "Ann,aNN",
    "Ann, Bob",
    "Ann Bob",
    "Ann,B0b",
    "Zoë,Bob",
    "Mary-Jo,Bob",
    "Ann,Bob\n",
    "Alexandrina,Bob",
    "Bob,Alexandrina",
    "@,Bob",
    "[,Bob",
    "`,Bob",
    "\{,Bob",
  )
  expect Names.read(text) is none
}

fn labels(lineup: Lineup) -> List<Text> { Seat.all.map(seat => lineup.label(seat)) }

test "a label is padded to the longer name and one space" {
  expect labels(:solo(:rookie)) == ["You   ", "Rival "]
  expect labels(:pair(Names { first: "Jo", second: "Maria" })) == ["Jo    ", "Maria "]
  expect labels(:pair(Names { first: "Ann", second: "B" })) == ["Ann ", "B   "]
}
