// The sun and the showers.
import random
import ./grid { Heading, Point }

// The chart reaches this many cells each way from its middle. That's wider than the planes' box,
// so that there can be rain behind a plane that hugs the edge.
pub const chart_reach = 8
pub const chart_width = 2 * chart_reach + 1

// Rain falls from this altitude to the ground.
pub const cloud_base = 6

// `away` is the direction opposite the sun, which is the way that every ring faces.
pub table Sun | away: Heading {
  morning     | :west
  midday      | :north
  evening     | :east
}

pub fn Sun.toward(self) -> Heading {
  claim result == match self {
    :morning => Heading.east
    :midday => :south
    :evening => :west
  }

  @away.turned(4)
}

// The way that sunlight travels, which is the way to the middle of every pilot's ring. The sun is
// about 18 degrees up.
pub fn Sun.light(self) -> Point {
  claim result.east == -3 * @toward().eastward and result.north == -3 * @toward().northward
  claim result.up == -1

  Point { east: 3 * @away.eastward, north: 3 * @away.northward, up: -1 }
}

pub type ChartOffset = Int where -chart_reach <= it <= chart_reach
pub type Radius = Int where 1 <= it <= 2

pub data Shower { east: ChartOffset, north: ChartOffset, radius: Radius }

// What drifts off one side of the chart comes in at the other, so the sky never dries up.
fn wrapped(offset: Int) -> ChartOffset {
  (offset + chart_reach).floor_mod(chart_width) - chart_reach
}

// How far apart two rows or two columns are, directly or around the edge of the chart.
spec fn gap(one: Int, other: Int) -> Int { min((one - other).abs(), 17 - (one - other).abs()) }

// A small shower is 3 cells by 3. A large one is 5 by 5, without its corners.
spec fn is_under(shower: Shower, east: Int, north: Int) -> Bool {
  across = gap(east, shower.east)
  along = gap(north, shower.north)
  across <= shower.radius and along <= shower.radius and across + along < 4
}

fn Shower.covers(self, east: ChartOffset, north: ChartOffset) -> Bool {
  claim result == is_under(self, east, north)

  across = wrapped(east - @east)
  along = wrapped(north - @north)

  // Adding the radius gives a rounder outline than the square of the radius alone.
  across * across + along * along <= @radius * @radius + @radius
}

// `wind` is the way that the showers drift.
pub data Sky { sun: Sun, wind: Heading, showers: List<Shower> }

// A broken line of large showers lies opposite the sun, where it makes a backdrop with gaps to hide
// in, and small ones lie among the planes. The wind blows along the line, so that it stays there.
pub fn Sky.showery(sun: Sun, edit rng: random.Rng) -> Sky {
  var showers = List<Shower>()
  shift = rng.below(chart_width)
  for along in [0, 6, 12] {
    right = wrapped(shift + along)
    (east, north) = sun.away.cell(rng.between(5, 6), right)
    showers.push(Shower { east, north, radius: 2 })

    (small_east, small_north) = sun.away.cell(rng.between(-4, 1), wrapped(right + rng.below(4)))
    showers.push(Shower { east: small_east, north: small_north, radius: 1 })
  }

  Sky { sun, wind: sun.away.turned(if rng.below(2) == 0 { -2 } else { 2 }), showers }
}

pub fn Sky.is_raining(self, at: Point) -> Bool {
  // There's no rain that the chart can't show.
  claim if result {
    at.east.abs() <= chart_reach and at.north.abs() <= chart_reach
  }

  // On the chart, it rains under the showers and nowhere else, from the ground to the clouds.
  claim if -8 <= at.east <= 8 and -8 <= at.north <= 8 {
    result == (0 <= at.up <= 6 and any shower in @showers { is_under(shower, at.east, at.north) })
  }

  east = ChartOffset.of(at.east) else return false
  north = ChartOffset.of(at.north) else return false
  0 <= at.up <= cloud_base and @showers.any(shower => shower.covers(east, north))
}

// The sky one turn later.
pub fn Sky.drifted(self) -> Sky {
  claim result.sun == @sun and result.wind == @wind and result.showers.size == @showers.size

  // Each shower keeps its size, and moves one cell with the wind.
  claim every index, shower in @showers {
    moved = result.showers[index]
    moved.radius == shower.radius
      and (moved.east - shower.east - @wind.eastward) % 17 == 0
      and (moved.north - shower.north - @wind.northward) % 17 == 0
  }

  Sky {
    ..self,
    showers: @showers.map(shower => Shower {
      ..shower,
      east: wrapped(shower.east + @wind.eastward),
      north: wrapped(shower.north + @wind.northward),
    }),
  }
}
