// Draws the sky from above, with north at the top, and the planes' instruments.
import ./camera
import ./flight { Plane, ceiling }
import ./grid { Point }
import ./sky { Sky, Sun, chart_reach }

const letters = "ABCDEFGHIJKLMNOPQ"

// Names a cell by its column and row, from A1 in the northwest corner.
pub fn cell_name(at: Point) -> Text { "{column_name(at.east)}{row_name(at.north)}" }

fn column_name(east: Int) -> Char { Char(letters[east + chart_reach]) }
fn row_name(north: Int) -> Int { chart_reach + 1 - north }

pub const legend = "Y you   R rival   ☼ sun   ░ rain   o your ring   * your ring, with rain behind"

// Each cell is two characters wide, so that the chart is about square. The ring is drawn where it
// crosses the rival's altitude.
pub fn draw(sky: Sky, own: Plane, rival: Plane) -> List<Text> {
  var heading = "   "
  for east in -chart_reach..=chart_reach { heading.add("{column_name(east)} ") }

  var lines: List<Text> = [heading]
  for north in reverse -chart_reach..chart_reach + 1 {
    var line = "{row_name(north)}".pad_start(2) + " "
    for east in -chart_reach..=chart_reach {
      line.add(cell(sky, own, rival, Point { east, north, up: rival.altitude }))
    }

    lines.push(line)
  }

  lines
}

spec fn is_over(plane: Plane, at: Point) -> Bool {
  plane.east == at.east and plane.north == at.north
}

// The middle of the side of the chart that the light comes from.
spec fn is_suns_cell(sun: Sun, at: Point) -> Bool {
  3 * at.east == -8 * sun.light().east and 3 * at.north == -8 * sun.light().north
}

fn cell(sky: Sky, own: Plane, rival: Plane, at: Point) -> Text {
  proved require at.up == rival.altitude
  spec is_open = not is_over(own, at) and not is_over(rival, at)
  spec is_in_box = is_open and flight.is_in_box(at.east, at.north)

  // Each mark is drawn just where the legend says that it is.
  claim result.starts_with("Y") == is_over(own, at)
  claim (result.starts_with("R") or result == "YR") == is_over(rival, at)
  claim result.starts_with("☼") == is_suns_cell(sky.sun, at)
  claim result.ends_with("░") == (is_open and sky.is_raining(at))
  claim result.starts_with("o") == (is_in_box and camera.shoot(sky, own.place(), at) is :no_rain)
  claim result.starts_with("*") == (is_in_box and camera.shoot(sky, own.place(), at) is :framed(_))

  has_own = own.east == at.east and own.north == at.north
  has_rival = rival.place() == at
  if has_own and has_rival { return "YR" }
  if has_own { return "Y{own.heading.arrow}" }
  if has_rival { return "R{rival.heading.arrow}" }

  weather = if sky.is_raining(at) { "░" } else { " " }
  if (at.east, at.north) == sky.sun.toward().cell(chart_reach, 0) { return "☼{weather}" }
  if not flight.is_in_box(at.east, at.north) { return weather.repeat(2) }
  match camera.shoot(sky, own.place(), at) {
    :framed(_) => "*{weather}"
    :no_rain => "o{weather}"
    :outside_ring => "·{weather}"
  }
}

pub fn readout(label: Str, plane: Plane) -> Text {
  gauge = "█".repeat(plane.altitude) + "·".repeat(ceiling - plane.altitude)
  place = cell_name(plane.place()).pad_end(4)
  heading = plane.heading.letters.pad_end(3)
  "{label}{place} heading {heading} speed {plane.speed}   altitude {plane.altitude} {gauge}"
}
