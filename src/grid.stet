// The whole-number space that the duel is flown in. A cell is as tall as it is wide.

// A place, or the offset between two places. The origin is on the ground, mid-chart.
pub data Point { east: Int, north: Int, up: Int }

pub fn Point.minus(self, other: Point) -> Point {
  Point { east: @east - other.east, north: @north - other.north, up: @up - other.up }
}

pub fn Point.dot(self, other: Point) -> Int {
  @east * other.east + @north * other.north + @up * other.up
}

// The points of the compass, clockwise, each with the step that it takes across the chart.
pub table Heading | eastward: Int | northward: Int | letters: Str | arrow: Str {
  north           | 0             | 1              | "N"          | "↑"
  northeast       | 1             | 1              | "NE"         | "↗"
  east            | 1             | 0              | "E"          | "→"
  southeast       | 1             | -1             | "SE"         | "↘"
  south           | 0             | -1             | "S"          | "↓"
  southwest       | -1            | -1             | "SW"         | "↙"
  west            | -1            | 0              | "W"          | "←"
  northwest       | -1            | 1              | "NW"         | "↖"
}

// Turns clockwise by eighths of a circle, or counterclockwise if `eighths` is negative.
pub fn Heading.turned(self, eighths: Int) -> Heading {
  Heading.all[(Int(self) + eighths).floor_mod(8)]
}

// The cell that's so far ahead of the chart's middle, and so far to the right, facing this way.
pub fn Heading.cell(self, ahead: Int, right: Int) -> (Int, Int) {
  (ahead * @eastward + right * @northward, ahead * @northward - right * @eastward)
}

expect Heading.east.cell(5, 2) == (5, -2)
expect Heading.north.turned(-1) == :northwest
expect Heading.west.turned(4) == :east

test "a heading's step, letters and arrow agree with its name" {
  heading = each(Heading.all)
  says =
    ["north", "south", "east", "west"].map(word => if heading.name.contains(word) { 1 } else { 0 })
  expect (heading.northward, heading.eastward) == (says[0] - says[1], says[2] - says[3])

  initials = heading.name.replace("north", "N").replace("south", "S")
  expect heading.letters == initials.replace("east", "E").replace("west", "W")

  rose = ["↖↑↗", "← →", "↙↓↘"]
  expect heading.arrow == "{rose[1 - heading.northward].char_list()[1 + heading.eastward]}"
}
