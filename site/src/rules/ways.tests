import ./fingering { stopped_pitch }
import ./pitch { highest_note, lowest_note }

fn names(ways: [Fingering]) -> List<Text> {
  ways.map(way => match way.contact {
    :node(node) => "{way.string} at {node.label()}"
    else => "{way.string} {way.contact.color().name}"
  })
}

// This works in hertz, from the fractions themselves, and shares no table with the code.
fn natural_names_by_ear(note: Note, cents: F64) -> List<Text> {
  strings = [16.0 / 27.0, 2.0 / 3.0, 64.0 / 81.0, 8.0 / 9.0, 1.0, 32.0 / 27.0, 4.0 / 3.0]
  dots = [
    (1, 8), (1, 6), (1, 5), (1, 4), (1, 3), (2, 5), (1, 2), (3, 5), (2, 3), (3, 4), (4, 5), (5, 6),
    (7, 8),
  ]
  wanted = 440.0 * 2.0.pow(F64(note - 69) / 12.0)
  var found = List<Text>()
  for index, ratio in strings {
    if cents_apart(110.0 * ratio, wanted) <= cents { found.push("{index + 1} open") }
    for (top, bottom) in dots {
      if cents_apart(110.0 * ratio * F64(bottom), wanted) <= cents {
        found.push("{index + 1} at {top}/{bottom}")
      }
    }
  }

  found.sorted()
}

fn cents_apart(a: F64, b: F64) -> F64 { (1200.0 * (a / b).log2()).abs() }

test "every note at every tolerance has the open strings and harmonics that a tuner would find" {
  for note in lowest_note..=highest_note {
    for tolerance in 1..=49 {
      offered = ways_to_play(note, tolerance).filter(way => way.contact is not :pressed(_))
      expect names(offered).sorted() == natural_names_by_ear(note, F64(tolerance))
    }
  }
}

test "every note can be played, and its pressed ways are within a fifth of a cent" {
  for note in lowest_note..=highest_note {
    expect not ways_to_play(note, 6).is_empty()
    for way in pressed_ways(note) {
      expect way.pitch() is some(pitch) and (pitch - note * semitone).abs() < cent / 5
    }
  }
}

expect names(ways_to_play(48, 25))
  == ["6 open", "1 at 1/2", "1 pressed", "2 pressed", "3 pressed", "4 pressed", "5 pressed"]

// The lowest string is 6 cents flat, and no string is below it to press.
expect ways_to_play(36, 5).is_empty()
expect names(ways_to_play(86, 25)) == ["7 at 1/8", "7 at 7/8", "6 pressed", "7 pressed"]

test "each string is pressed for every note from a semitone up, until a tenth of it is left" {
  for index, ratio in [48.0, 54.0, 64.0, 72.0, 81.0, 96.0, 108.0] {
    for note in lowest_note..=highest_note {
      left = 110.0 * ratio / 81.0 / (440.0 * 2.0.pow(F64(note - 69) / 12.0))
      listed = names(ways_to_play(note, 1)).count(name => name == "{index + 1} pressed")
      expect listed == if 0.1 <= left <= 0.97 { 1 } else { 0 }
    }
  }
}

test "a slide has a place for just the notes between the nut and the left hand's limit" {
  for string in 1..=7 {
    for note in 0..128 {
      (wanted, place) = (note * semitone, place_to_slide(string, note))
      expect (place is not none) == (open_pitch(string) <= wanted <= stopped_pitch(string, 8_400))
      if place is some(position) {
        expect (stopped_pitch(string, position) - wanted).abs() < 200
      }
    }
  }
}
