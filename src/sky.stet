// The sun and the showers.
import random
import ./grid { Heading, Point }

// The chart reaches this many cells each way from its middle. That's wider than the planes' box,
// so that there can be rain behind a plane that hugs the edge.
pub const chart_reach = 8
pub const chart_width = 2 * chart_reach + 1

// Rain falls from this altitude to the ground.
pub const cloud_base = 6

const shower_count = 4
const turns_per_sun_point = 3

pub type ChartOffset = Int where -chart_reach <= it <= chart_reach
pub type Radius = Int where 1 <= it <= 2

pub data Shower { east: ChartOffset, north: ChartOffset, radius: Radius }

// What drifts off one side of the chart comes in at the other, so the sky never dries up.
fn wrapped(offset: Int) -> ChartOffset {
  (offset + chart_reach).floor_mod(chart_width) - chart_reach
}

fn Shower.covers(self, east: ChartOffset, north: ChartOffset) -> Bool {
  across = wrapped(east - @east)
  along = wrapped(north - @north)

  // Adding the radius gives a rounder outline than the square of the radius alone.
  across * across + along * along <= @radius * @radius + @radius
}

// `sun` is the direction that the sun is in, and `wind` is the way that the showers drift.
pub data Sky { sun: Heading, wind: Heading, showers: List<Shower> }

// Scatters showers that don't share a center.
pub fn Sky.scattered(sun: Heading, edit rng: random.Rng) -> Sky {
  var sky = Sky { sun, wind: Heading.all[rng.below(8)], showers: [] }
  while sky.showers.size < shower_count {
    east = rng.between(-chart_reach, chart_reach)
    north = rng.between(-chart_reach, chart_reach)
    if sky.is_raining(Point { east, north, up: 0 }) { continue }
    sky.showers.push(Shower { east, north, radius: 1 + sky.showers.size % 2 })
  }

  sky
}

pub fn Sky.is_raining(self, at: Point) -> Bool {
  // There's no rain that the chart can't show.
  claim if result {
    at.east.abs() <= chart_reach and at.north.abs() <= chart_reach
  }

  east = ChartOffset.of(at.east) else return false
  north = ChartOffset.of(at.north) else return false
  0 <= at.up <= cloud_base and @showers.any(shower => shower.covers(east, north))
}

// The way that sunlight travels, which is the way to the middle of every pilot's ring. The sun is
// about 19 degrees up.
pub fn sunlight(sun: Heading) -> Point {
  run = if sun.eastward == 0 or sun.northward == 0 { 3 } else { 2 }
  Point { east: -sun.eastward * run, north: -sun.northward * run, up: -1 }
}

// Counts the turns, including this one, that the sun stays where it is. The first turn is 1.
pub fn turns_until_sun_moves(turn: Int) -> Int { (-turn).floor_mod(turns_per_sun_point) + 1 }

// The sky for the turn that follows this one.
pub fn Sky.after(self, turn: Int) -> Sky {
  Sky {
    sun: if turns_until_sun_moves(turn) == 1 { @sun.turned(1) } else { @sun },
    wind: @wind,
    showers: @showers.map(shower => Shower {
      ..shower,
      east: wrapped(shower.east + @wind.eastward),
      north: wrapped(shower.north + @wind.northward),
    }),
  }
}
