// The sun and the showers.
import random
import ./grid { Heading, Point }

// The chart reaches this many cells each way from its middle. That's wider than the planes' box,
// so that there can be rain behind a plane that hugs the edge.
pub const chart_reach = 8
pub const chart_width = 2 * chart_reach + 1

// Rain falls from this altitude to the ground.
pub const cloud_base = 6

// `away` is the direction opposite the sun, which is the way that every ring faces.
pub table Sun | away: Heading {
  morning     | :west
  midday      | :north
  evening     | :east
}

pub fn Sun.toward(self) -> Heading { @away.turned(4) }

// The way that sunlight travels, which is the way to the middle of every pilot's ring. The sun is
// about 18 degrees up.
pub fn Sun.light(self) -> Point {
  Point { east: 3 * @away.eastward, north: 3 * @away.northward, up: -1 }
}

pub type ChartOffset = Int where -chart_reach <= it <= chart_reach
pub type Radius = Int where 1 <= it <= 2

pub data Shower { east: ChartOffset, north: ChartOffset, radius: Radius }

// What drifts off one side of the chart comes in at the other, so the sky never dries up.
fn wrapped(offset: Int) -> ChartOffset {
  (offset + chart_reach).floor_mod(chart_width) - chart_reach
}

fn Shower.covers(self, east: ChartOffset, north: ChartOffset) -> Bool {
  across = wrapped(east - @east)
  along = wrapped(north - @north)

  // Adding the radius gives a rounder outline than the square of the radius alone.
  across * across + along * along <= @radius * @radius + @radius
}

// `wind` is the way that the showers drift.
pub data Sky { sun: Sun, wind: Heading, showers: List<Shower> }

// A broken line of large showers lies opposite the sun, where it makes a backdrop with gaps to hide
// in, and small ones lie among the planes. The wind blows along the line, so that it stays there.
pub fn Sky.showery(sun: Sun, edit rng: random.Rng) -> Sky {
  var showers = List<Shower>()
  shift = rng.below(chart_width)
  for along in [0, 6, 12] {
    right = wrapped(shift + along)
    (east, north) = sun.away.cell(rng.between(5, 6), right)
    showers.push(Shower { east, north, radius: 2 })

    (small_east, small_north) = sun.away.cell(rng.between(-4, 1), wrapped(right + rng.below(4)))
    showers.push(Shower { east: small_east, north: small_north, radius: 1 })
  }

  Sky { sun, wind: sun.away.turned(if rng.below(2) == 0 { -2 } else { 2 }), showers }
}

pub fn Sky.is_raining(self, at: Point) -> Bool {
  // There's no rain that the chart can't show.
  claim if result {
    at.east.abs() <= chart_reach and at.north.abs() <= chart_reach
  }

  east = ChartOffset.of(at.east) else return false
  north = ChartOffset.of(at.north) else return false
  0 <= at.up <= cloud_base and @showers.any(shower => shower.covers(east, north))
}

// The sky one turn later.
pub fn Sky.drifted(self) -> Sky {
  Sky {
    ..self,
    showers: @showers.map(shower => Shower {
      ..shower,
      east: wrapped(shower.east + @wind.eastward),
      north: wrapped(shower.north + @wind.northward),
    }),
  }
}
