const cruising = Plane { east: 0, north: 0, altitude: 3, heading: :north, speed: 2 }

fn keys(plane: Plane) -> Text { plane.options().map(maneuver => maneuver.key).join(" ") }

test "speed decides which maneuvers are open" {
  expect keys(Plane { ..cruising, speed: 1 }) == "s f l r hl hr d dl dr w"
  expect keys(cruising) == "s f l r hl hr c cl cr d dl dr w"
  expect keys(Plane { ..cruising, speed: 3 }) == "s l r c cl cr o w"
}

test "each maneuver ends where it should" {
  cases: List<(Maneuver, Int, Int, Altitude, Heading, Speed)> = [
    (:straight, 0, 2, 3, :north, 2),
    (:throttle, 0, 3, 3, :north, 3),
    (:left, -2, 2, 3, :northwest, 2),
    (:right, 2, 2, 3, :northeast, 2),
    (:hard_left, -2, 0, 3, :west, 2),
    (:hard_right, 2, 0, 3, :east, 2),
    (:climb, 0, 1, 4, :north, 1),
    (:climb_left, -1, 1, 4, :northwest, 1),
    (:climb_right, 1, 1, 4, :northeast, 1),
    (:dive, 0, 3, 2, :north, 3),
    (:dive_left, -3, 3, 2, :northwest, 3),
    (:dive_right, 3, 3, 2, :northeast, 3),
    (:wingover, 0, -1, 3, :south, 1),
  ]
  for (maneuver, east, north, altitude, heading, speed) in cases {
    expect cruising.after(maneuver) == Plane { east, north, altitude, heading, speed }
  }

  expect Plane { ..cruising, speed: 3 }.after(:half_loop)
    == Plane { east: 0, north: -2, altitude: 4, heading: :south, speed: 2 }
}

test "a refusal gives its reason" {
  expect Plane { ..cruising, speed: 1 }.refusal(:climb) == :too_slow
  expect Plane { ..cruising, speed: 3 }.refusal(:hard_left) == :too_fast
  expect Plane { ..cruising, altitude: 1 }.refusal(:dive) == :too_low
  expect Plane { ..cruising, altitude: ceiling }.refusal(:climb) == :too_high
  expect Plane { ..cruising, north: box_reach - 1 }.refusal(:straight) == :out_of_box
}

test "a plane that flies into a corner can still turn back" {
  cornered = Plane { ..cruising, east: box_reach, north: box_reach, heading: :northeast }
  expect keys(cornered) == "w"
}

test "a maneuver flies as the help says, from any heading" (plane: Plane) {
  for maneuver in plane.options() {
    title = maneuver.title
    side = if title.ends_with("left") { -1 } else if title.ends_with("right") { 1 } else { 0 }
    eighths = if title is "half loop" | "wingover" {
      4
    } else if title.starts_with("hard") {
      2 * side
    } else {
      side
    }

    (rise, speed) = match title.cut(' ').0 {
      "climb" | "half" => (1, plane.speed - 1)
      "dive" => (-1, plane.speed + 1)
      "full" => (0, plane.speed + 1)
      "wingover" => (0, 1)
      else => (0, Int(plane.speed))
    }

    to = plane.after(maneuver)
    bearing = F64(45 * (Int(plane.heading) + eighths)).to_radians()
    expect F64(to.east - plane.east) == bearing.sin().round() * F64(speed)
    expect F64(to.north - plane.north) == bearing.cos().round() * F64(speed)
    expect Int(to.heading) == (Int(plane.heading) + eighths + 8) % 8
    expect to.altitude == plane.altitude + rise and to.speed == speed
  }
}
