// Turns a photograph into a caption and a small print. Nothing here affects the score.
import ./duel { Photo }
import ./flight { Maneuver }
import ./pass { Framing }

// Where the subject is in the ring, as the photographer sees it. The rim is 1 from the middle.
data Spot { right: F64, up: F64 }

fn spot(photo: Photo) -> Spot {
  sight = photo.subject.place().minus(photo.from.place())
  away = photo.sun.away
  ahead = F64(sight.east * away.eastward + sight.north * away.northward)
  right = F64(sight.east * away.northward - sight.north * away.eastward)

  // The camera is tilted down, along the sunlight.
  light = photo.sun.light()
  tilt = (F64(-light.up) / F64(light.dot(light)).sqrt()).asin()
  depth = ahead * tilt.cos() - F64(sight.up) * tilt.sin()
  up = ahead * tilt.sin() + F64(sight.up) * tilt.cos()
  rim = depth * 42.0.to_radians().tan()
  Spot { right: right / rim, up: up / rim }
}

fn Spot.side(self) -> Str {
  if @right.abs() > @up.abs() {
    return if @right > 0.0 { "right" } else { "left" }
  }

  if @up > 0.0 { "top" } else { "bottom" }
}

// Ways to say where the subject is. The commonest places have the most.
fn Spot.phrases(self) -> List<Text> {
  from_middle = (@right * @right + @up * @up).sqrt()
  side = @side()
  if from_middle < 0.2 { return ["dead center, with the whole rainbow for a halo"] }
  if from_middle > 0.8 {
    return ["brushing the colors at the {side} of the ring", "grazing the violet at the {side}"]
  }

  match side {
    "top" => [
      "under the arch of the rainbow",
      "crowned in seven colors",
      "high in the ring, with every raindrop lit",
      "hung from the rainbow like a pendant",
    ]
    "bottom" => ["cradled in the half of the rainbow that only pilots see"]
    else => [
      "{side} of center in a curtain of bright rain",
      "sunlit against the gray, at the {side} of the ring",
      "with the rainbow curling around the {side} of the frame",
    ]
  }
}

table action(maneuver: Maneuver) -> Str {
  :straight    => "Straight, level and unsuspecting"
  :throttle    => "Running for it at full throttle"
  :left        => "Leaning into a lazy left"
  :right       => "Tipping a wing to the right"
  :hard_left   => "On a knife edge to the left"
  :hard_right  => "Hauling hard right, wires singing"
  :climb       => "Hanging on the propeller"
  :climb_left  => "Spiraling up to the left"
  :climb_right => "Winding up to the right"
  :dive        => "Nose down, scarf streaming"
  :dive_left   => "Peeling away to the left"
  :dive_right  => "Swooping off to the right"
  :half_loop   => "Upside down at the top of a loop"
  :wingover    => "Cartwheeling on one wingtip"
}

pub fn words(photo: Photo) -> Text {
  phrases = spot(photo).phrases()

  // The backdrop picks the wording, so a photograph keeps its caption when it goes in the album.
  phrase = phrases[(photo.rain.east + photo.rain.north).floor_mod(phrases.size)]
  "{action(photo.maneuver)}, {phrase}."
}

const blank_print: List<Text> = [
  "░░░░░░░.-=======-.░░░░░░░",
  "░░░░.='           '=.░░░░",
  "░░░/                 \\░░░",
  "░░(                   )░░",
  "░░░\\                 /░░░",
  "░░░░'=.           .='░░░░",
  "░░░░░░░'-=======-'░░░░░░░",
]

table silhouette(framing: Framing) -> Str {
  :close_up  => "──╤O╤──"
  :portrait  => "──o──"
  :long_shot => "-o-"
}

// Draws the ring, with the subject where the camera saw it.
pub fn print(photo: Photo) -> List<Text> {
  at = spot(photo)
  row = 3 - nearest(at.up * 2.4)
  plane = silhouette(photo.framing()).char_list()
  first_column = 12 + nearest(at.right * 8.0) - plane.size / 2

  var chars = blank_print[row].char_list()
  for offset, char in plane { chars[first_column + offset] = char }

  var lines = blank_print
  lines[row] = chars.map(char => "{char}").join("")
  lines
}

fn nearest(position: F64) -> Int {
  position.round().to_int() else panic("the subject is in the ring")
}
