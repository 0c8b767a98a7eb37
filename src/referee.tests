// A referee that judges a whole duel from what the player was shown. It uses none of the game's
// code, so that it shares none of the game's mistakes.

// A cell of the chart: its column from the west, and its row from the north, both from 0.
data Cell { column: Int, row: Int }
data Place { cell: Cell, altitude: Int }
data Readout { place: Place, speed: Int, score: Int, is_in_rain: Bool }
data Move { maneuver: Text, to: Place }

// The board, and what was printed after it. `wind` is one step across the chart.
data Turn {
  title: Text,
  sun: Cell,
  wind: Cell,
  rain: Set<Cell>,
  you: Readout,
  rival: Readout,
  your_move: Move,
  rivals_move: Move,
  news: Text,
}

fn number(text: Str) -> Int { text.to_int() else panic("{text} isn't a number") }

fn between(text: Str, start: Str, end: Str) -> Str {
  (_, some(rest)) = text.cut_text(start) else panic("{start} isn't in {text}")
  rest.cut_text(end).0
}

fn cell_named(name: Str) -> Cell {
  Cell { column: Int(name[0] - 'A'), row: number(name[1..]) - 1 }
}

fn step_toward(direction: Str) -> Cell {
  match direction {
    "north" => Cell { column: 0, row: -1 }
    "south" => Cell { column: 0, row: 1 }
    "east" => Cell { column: 1, row: 0 }
    "west" => Cell { column: -1, row: 0 }
    else => panic("{direction} isn't a side of the chart")
  }
}

fn Cell.blown(self, wind: Cell, turns: Int) -> Cell {
  Cell {
    column: (@column + turns * wind.column).floor_mod(17),
    row: (@row + turns * wind.row).floor_mod(17),
  }
}

fn cells_marked(chart: [Text], mark: Char) -> List<Cell> {
  var cells = List<Cell>()
  for row, line in chart {
    for at, char in line.char_list()[3..].first_items(34) {
      if char == mark { cells.push_unique(Cell { column: at / 2, row }) }
    }
  }

  cells
}

fn read_readout(line: Str, name: Str) -> Readout {
  words = line.words().list()
  expect words[0] == name
  place = Place { cell: cell_named(words[1]), altitude: number(words[7]) }
  score = number(words[10])
  is_in_rain = line.ends_with("score {score}   in rain")
  expect is_in_rain or line.ends_with("score {score}")
  Readout { place, speed: number(words[5]), score, is_in_rain }
}

fn read_move(line: Str) -> Move {
  to = Place {
    cell: cell_named(between(line, ", to ", " ")),
    altitude: number(between(line, "altitude ", ".")),
  }

  Move { maneuver: between(line, ": ", ","), to }
}

fn read_turn(text: Str) -> Turn {
  lines = text.lines().map(line => line.pad_end(3))
  chart = lines[2..19]
  you = read_readout(lines[20], "You")
  rival = read_readout(lines[21], "Rival")
  expect cells_marked(chart, 'Y') == [you.place.cell]
    and cells_marked(chart, 'R') == [rival.place.cell]

  // The sun is on the side that the title names.
  sun = step_toward(between(lines[0], "sun in the ", ","))
  expect cells_marked(chart, '☼') == [Cell { column: 8, row: 8 }.blown(sun, 8)]

  // A plane hides the weather in its cell, so that's on its pilot's line.
  hidden = [you, rival].filter(pilot => pilot.is_in_rain).map(pilot => pilot.place.cell)
  report = lines.find_where(line => line.starts_with("You: ")) else panic("the turn is flown")
  Turn {
    title: lines[0],
    sun,
    wind: step_toward(between(lines[0], "rain drifting ", " ")),
    rain: Set.of(cells_marked(chart, '░') + hidden),
    you,
    rival,
    your_move: read_move(lines[report]),
    rivals_move: read_move(lines[report + 1]),
    news: lines[report + 2],
  }
}

// The rain at this turn of a pass, from 0, pieced together from all eight boards of that sky.
fn whole_rain(charts: [Turn], turn: Int) -> Set<Cell> {
  var rain = Set<Cell>()
  for index, seen in charts {
    for cell in seen.rain { rain.add(cell.blown(seen.wind, turn - index % 4)) }
  }

  rain
}

fn sight(from: Place, to: Place) -> List<F64> {
  [to.cell.column - from.cell.column, to.cell.row - from.cell.row, to.altitude - from.altitude].map(
    offset => F64(offset)
  )
}

fn dot(one: [F64], other: [F64]) -> F64 {
  one[0] * other[0] + one[1] * other[1] + one[2] * other[2]
}

// Sunlight falls one cell in three, and the whole-number ring is just under 42.131 degrees.
fn is_in_ring(sun: Cell, from: Place, to: Place) -> Bool {
  light = [F64(-3 * sun.column), F64(-3 * sun.row), -1.0]
  line = sight(from, to)
  dot(line, light) > 42.131.to_radians().cos() * (dot(line, line) * dot(light, light)).sqrt()
}

// When a line that moves at this rate enters and leaves a column or a row that's so far off. If it
// doesn't move, those times are infinite.
fn crossing(cells: Int, rate: F64) -> (F64, F64) {
  (one, other) = ((F64(cells) - 0.5) / rate, (F64(cells) + 0.5) / rate)
  (min(one, other), max(one, other))
}

// Tries every rainy cell, and returns the first that the line of sight enters beyond the rival.
fn rain_behind(rain: Set<Cell>, from: Place, to: Place) -> Cell? {
  line = sight(from, to)
  leaves_the_air = F64(if line[2] < 0.0 { -to.altitude } else { 6 - to.altitude }) / line[2]
  entries = rain.filter_map(cell => {
    column = crossing(cell.column - to.cell.column, line[0])
    row = crossing(cell.row - to.cell.row, line[1])
    enters = max(column.0, row.0)
    leaves = min(leaves_the_air, min(column.1, row.1))
    if 0.0 < enters < leaves { some((enters, cell)) } else { none }
  })

  entries.min_by(entry => entry.0).map(entry => entry.1)
}

// Returns the points that the pilot has earned, and expects the news to agree.
fn judge(turn: Turn, rain: Set<Cell>, from: Place, to: Place, headline: Str) -> Int {
  backdrop = if is_in_ring(turn.sun, from, to) { rain_behind(rain, from, to) } else { none }
  expect turn.news.starts_with(headline) == (backdrop is not none)
  cell = backdrop else return 0

  line = sight(from, to)
  distance = dot(line, line).sqrt()
  points = if distance <= 3.0 { 3 } else if distance <= 6.0 { 2 } else { 1 }
  expect cell_named(between(turn.news, "the rain at ", ":")) == cell
  expect number(between(turn.news, ", ", " ")) == points
  points
}

fn speed_allows(speed: Int, maneuver: Str) -> Bool {
  match maneuver.cut(' ').0 {
    "half" => speed == 3
    "climb" => speed >= 2
    "dive" | "hard" | "full" => speed <= 2
    else => true
  }
}

// Each sky is flown twice with the places traded, and the briefing says who has the sun.
fn expect_even_starts(first: Turn, second: Turn, briefings: [Text]) {
  expect briefings[0].starts_with("A new sky. You have the sun at your back")
  expect is_in_ring(first.sun, first.you.place, first.rival.place)
  expect briefings[1].contains("The rival has the sun")
  expect (second.you.place, second.rival.place) == (first.rival.place, first.you.place)
  expect (second.sun, second.wind) == (first.sun, first.wind)
}

pub fn expect_fair_duel(output: Str) {
  sections = output.split_text("\n== Pass ").map(section => "{section}")
  turns = sections[1..].map(section => read_turn(section))
  expect turns.size == 24

  // The last line before each board.
  lead_ins = sections.map(section => "{section.trim_end().cut_last('\n').1 else ""}")
  for at in [0, 8, 16] {
    expect_even_starts(turns[at], turns[at + 4], [lead_ins[at], lead_ins[at + 4]])
  }

  var yours = 0, theirs = 0, album = List<Text>()
  for index, turn in turns {
    time = ["morning", "midday", "evening"][index / 8]
    expect turn.title.starts_with("{index / 4 + 1} of 6, turn {index % 4 + 1} of 4: {time} sun")
    expect turn.sun == step_toward(["east", "south", "west"][index / 8])
    expect (turn.you.score, turn.rival.score) == (yours, theirs)
    expect speed_allows(turn.you.speed, turn.your_move.maneuver)
    expect speed_allows(turn.rival.speed, turn.rivals_move.maneuver)

    // The boards of a sky only agree if each tells of all its rain, and that drifts the way that
    // their titles say.
    rain = whole_rain(turns[index / 8 * 8..][..8], index % 4)
    expect turn.rain == rain
    expect [turn.you, turn.rival].all(pilot => pilot.is_in_rain == rain.has(pilot.place.cell))

    (you, rival) = (turn.your_move.to, turn.rivals_move.to)
    if index % 4 < 3 {
      expect (turns[index + 1].you.place, turns[index + 1].rival.place) == (you, rival)
    }

    won = judge(turn, rain, you, rival, "CLICK! You photograph the rival")
    lost = judge(turn, rain, rival, you, "CLICK! The rival photographs you")
    if won > 0 { album.push("You +{won} {time}") }
    if lost > 0 { album.push("Rival +{lost} {time}") }
    yours += won
    theirs += lost
  }

  entries =
    between(output, "== The album ==\n", "\n\n").lines().filter(line => not line.starts_with(" "))
  expect entries.map(line => line.words().list()[..3].join(" ")) == album

  verdict = match (yours - theirs).sign() {
    1 => "You win, {yours} to {theirs}!"
    -1 => "The rival wins, {theirs} to {yours}."
    else => "It's a draw, {yours} all."
  }

  expect output.contains("\n\n{verdict}\n")
}
