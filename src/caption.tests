import ./camera
import ./flight { Plane }
import ./grid { Heading, Point }
import ./sky { Sun }

const photographer = Plane { east: 0, north: 0, altitude: 3, heading: :north, speed: 2 }

fn photo_of(subject: Plane, sun: Sun = :midday, from: Plane = photographer) -> Photo {
  rain = Point { east: 0, north: 0, up: 2 }
  Photo { taker: :first, sun, from, subject, maneuver: :climb, rain }
}

fn subject_at(east: flight.BoxOffset, north: flight.BoxOffset, altitude: flight.Altitude) -> Plane {
  Plane { ..photographer, east, north, altitude }
}

test "the caption names the maneuver, and the place in the ring" {
  expect words(photo_of(subject_at(0, 3, 2)))
    == "Hanging on the propeller, dead center, with the whole rainbow for a halo."
  expect words(photo_of(subject_at(0, 3, 3))).contains("under the arch")
  expect words(photo_of(subject_at(0, 3, 1))).contains("only pilots see")
  expect words(photo_of(subject_at(-2, 5, 2))).contains("left of center")
  expect words(photo_of(subject_at(3, 4, 3))).contains("colors at the right")

  // Facing west in the morning, north is to the right.
  expect words(photo_of(subject_at(-4, 3, 3), :morning)).contains("colors at the right")
}

test "the print shows the subject where it was" {
  expect print(photo_of(subject_at(-2, 5, 3))).join("\n") == """
    ░░░░░░░.-=======-.░░░░░░░
    ░░░░.='           '=.░░░░
    ░░░/  ──o──          \\░░░
    ░░(                   )░░
    ░░░\\                 /░░░
    ░░░░'=.           .='░░░░
    ░░░░░░░'-=======-'░░░░░░░
    """
}

test "every subject in the ring fits the print" {
  from = Plane { ..photographer, north: -4, altitude: each(1..=5) }
  for east in -5..=5 {
    for north in -4..=5 {
      for altitude in 1..=5 {
        subject = subject_at(east, north, altitude)
        if not camera.is_in_ring(:midday, from.place(), subject.place()) { continue }
        photo = photo_of(subject, :midday, from)
        at = spot(photo)
        expect at.right * at.right + at.up * at.up < 1.02
        expect print(photo).all(line => line.char_count() == 25)
      }
    }
  }
}

// A plane that's so far downsun of the chart's middle, and so far to the right.
fn plane_at(sun: Sun, ahead: Int, right: Int, altitude: flight.Altitude) -> Plane {
  (east, north) = sun.away.cell(ahead, right)
  heading = Heading.all.first_where(
    each => flight.is_in_box(east - each.eastward, north - each.northward)
  ) else panic("it's in the box")
  Plane { east, north, altitude, heading, speed: 2 }
}

test "every photograph in the box can be printed, and looks the same under each sun" {
  (own_right, own_altitude) = (each(-5, 5), each(1, 5))
  for ahead in -5..=5 {
    for right in -5..=5 {
      for altitude in 1..=5 {
        photos = Sun.all.map(sun => {
          photo_of(
            plane_at(sun, ahead, right, altitude),
            sun,
            plane_at(sun, -5, own_right, own_altitude),
          )
        })

        first = photos[0]
        if not camera.is_in_ring(first.sun, first.from.place(), first.subject.place()) { continue }
        expect print(first).all(line => line.char_count() == 25)
        for photo in photos {
          expect (words(photo), print(photo)) == (words(first), print(first))
        }
      }
    }
  }
}

test "each maneuver has its own words, which name the side that it turns to" {
  maneuver = each(Maneuver.all)
  expect Maneuver.all.count(other => action(other) == action(maneuver)) == 1
  for side in ["left", "right"] {
    expect action(maneuver).split_in(ascii_set(" ,")).has(side) == maneuver.title.contains(side)
  }
}
