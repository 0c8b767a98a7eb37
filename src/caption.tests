import ./camera
import ./flight { Plane }
import ./grid { Point }
import ./sky { Sun }

const photographer = Plane { east: 0, north: 0, altitude: 3, heading: :north, speed: 2 }

fn photo_of(subject: Plane, sun: Sun = :midday, from: Plane = photographer) -> Photo {
  rain = Point { east: 0, north: 0, up: 2 }
  Photo { taker: :player, sun, from, subject, maneuver: :climb, rain }
}

fn subject_at(east: flight.BoxOffset, north: flight.BoxOffset, altitude: flight.Altitude) -> Plane {
  Plane { ..photographer, east, north, altitude }
}

test "the caption names the maneuver, and the place in the ring" {
  expect words(photo_of(subject_at(0, 3, 2)))
    == "Hanging on the propeller, dead center, with the whole rainbow for a halo."
  expect words(photo_of(subject_at(0, 3, 3))).contains("under the arch")
  expect words(photo_of(subject_at(0, 3, 1))).contains("only pilots see")
  expect words(photo_of(subject_at(-2, 5, 2))).contains("left of center")
  expect words(photo_of(subject_at(3, 4, 3))).contains("colors at the right")

  // Facing west in the morning, north is to the right.
  expect words(photo_of(subject_at(-4, 3, 3), :morning)).contains("colors at the right")
}

test "the print shows the subject where it was" {
  expect print(photo_of(subject_at(-2, 5, 3))).join("\n") == """
    ░░░░░░░.-=======-.░░░░░░░
    ░░░░.='           '=.░░░░
    ░░░/  ──o──          \\░░░
    ░░(                   )░░
    ░░░\\                 /░░░
    ░░░░'=.           .='░░░░
    ░░░░░░░'-=======-'░░░░░░░
    """
}

test "every subject in the ring fits the print" {
  from = Plane { ..photographer, north: -4, altitude: each(1..=5) }
  for east in -5..=5 {
    for north in -4..=5 {
      for altitude in 1..=5 {
        subject = subject_at(east, north, altitude)
        if not camera.is_in_ring(:midday, from.place(), subject.place()) { continue }
        photo = photo_of(subject, :midday, from)
        at = spot(photo)
        expect at.right * at.right + at.up * at.up < 1.02
        expect print(photo).all(line => line.char_count() == 25)
      }
    }
  }
}
