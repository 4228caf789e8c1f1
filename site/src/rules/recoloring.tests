import ./pitch { highest_note, lowest_note, name_of, note_name }
import ./playing {
  Heard, Step, Whim, listen_to, move, phrase_from, pluck, press, steps_from, touch,
}
import ./study { study }
import ./writing { names_label, note_label }

fn in_color(steps: [Step], coloring: Coloring, cents: Tolerance = 25) -> List<Text> {
  recolor(phrase_from(steps), coloring, cents).map(note => note_label(note))
}

test "each note takes the place that's nearest the last, and loses its vibrato" {
  steps = [
    pluck(0, 1, touch(9)), pluck(1000, 5, press(7)), move(1100, 5, :pressed(42_240)),
    move(1200, 5, :pressed(41_760)), pluck(2000, 6, press(7)),
  ]
  expect in_color(steps, :harmonic) == [
    "G3, harmonic, string 1, dot 9",
    "A3, harmonic, string 2, dot 9",
    "C4, harmonic, string 3, dot 9",
  ]
  expect recolor(phrase_from(steps), :harmonic, 25)[1].moves.is_empty()
  expect recolor(phrase_from(steps), :pressed, 25)[1].moves.size == 2
}

test "the ways are those within the tolerance, and a tie goes toward the bridge" {
  steps = [pluck(0, 5, press(5))]
  expect in_color(steps, :harmonic) == ["E4, harmonic, string 1, dot 6"]
  expect in_color(steps, :harmonic, cents: 15) == ["E4, harmonic, string 5, dot 5"]
  expect in_color(steps, :harmonic, cents: 1) == ["E4, pressed, string 5, dot 5"]
}

test "a muted note, or one above the piano's, stays, and its place still leads the next" {
  expect in_color([pluck(0, 2, :between(60_000)), pluck(1000, 4, press(7))], :harmonic)
    == ["×, muted, string 2, dot 9.6", "G3, harmonic, string 1, dot 9"]
  expect in_color([pluck(0, 7, :pressed(8_400)), pluck(1000, 4, press(7))], :harmonic)
    == ["F♯6, pressed, string 7, dot 0.80", "G3, harmonic, string 1, dot 5"]
}

test "a string is busy until an earlier note's last move, even if that's only a vibrato" {
  c3_after = [
    [pluck(0, 1, press(10)), pluck(1000, 6, :open), move(1500, 1, press(7))],
    [pluck(0, 1, press(10)), pluck(1000, 6, :open), move(1000, 1, press(7))],
    [pluck(0, 1, press(10)), pluck(1000, 6, :open), move(1500, 1, :pressed(63_100))],
    [pluck(0, 1, press(10)), move(999, 1, press(7)), pluck(1000, 6, :open)],
  ].map(steps => in_color(steps, :harmonic)[1])
  expect c3_after == List<Text>.filled(3, "C3, open, string 6") + ["C3, harmonic, string 1, dot 7"]
}

test "a string is busy if it's plucked within a tenth of a second, before or after" {
  for (gap, wanted) in [
    (50, "C3, open, string 6"),
    (100, "C3, open, string 6"),
    (101, "C3, harmonic, string 1, dot 7"),
  ] {
    expect in_color([pluck(0, 6, :open), pluck(gap, 1, :open)], :harmonic)[0] == wanted
    expect in_color([pluck(0, 1, :open), pluck(gap, 6, :open)], :harmonic)[1] == wanted
  }
}

test "the study in each color" {
  lacking = Coloring.all.map(
    coloring => recolor(study, coloring, 25).count(note => coloring.is_lacked_by(note))
  )
  expect (lacking[0], lacking[2], lacking[3]) == (0, 8, 1)
  expect recolor(study, :pressed, 25)[..5].map(note => note_label(note)) == [
    "C2, open, string 1", "F2, pressed, string 1, dot 10", "G2, pressed, string 2, dot 10",
    "C3, pressed, string 4, dot 10", "F2, pressed, string 1, dot 10",
  ]
}

test "every way that's offered for a note is written with that note's name" {
  for note in lowest_note..=highest_note {
    for way in ways_to_play(note, 49) { expect names_label(PlayedNote(0, way)) == note_name(note) }
  }
}

// The README's rule for recoloring, a note at a time. It's written apart from the code, and kept
// slow.
fn recolored_plainly(played: [PlayedNote], color: Color, cents: Tolerance) -> List<PlayedNote> {
  var done = List<PlayedNote>(), hand = 42_000
  for index, note in played {
    name = names_label(note)
    var best: Fingering? = none, best_distance = 1_000_000
    for wanted in lowest_note..=highest_note {
      if note_name(wanted) != name or note.color() == color { continue }

      // These come by string, and then from the bridge, so the first of a tie stands.
      for way in ways_to_play(wanted, cents) {
        is_sliding =
          done.any(it => it.string() == way.string and it.moves.any(move => move.at >= note.at))
        is_plucked = (done + played[index + 1..]).any(
          it => it.string() == way.string and note.at - 100 <= it.at <= note.at + 100
        )
        distance = ((way.contact.position() else 0) - hand).abs()
        if way.contact.color() == color
            and not is_sliding
            and not is_plucked
            and distance < best_distance {
          (best, best_distance) = (way, distance)
        }
      }
    }

    done.push(if best is some(way) { PlayedNote(note.at, way) } else { note })
    hand = done[index].fingering.contact.position() else hand
  }

  done
}

test "recoloring agrees with a plain model" (whims: List<Whim>, cents: Tolerance) {
  phrase = phrase_from(steps_from(whims))
  expect recolor(phrase, :as_played, cents) == phrase.notes
  for coloring in Coloring.all {
    color = coloring.color else continue
    expect recolor(phrase, coloring, cents) == recolored_plainly(phrase.notes, color, cents)
  }
}

// When a note was plucked, and each pitch that its string then gave, until the next pluck.
data HeardNote { at: Int, string: StringNumber, pitches: List<Int?> }

fn note_by_note(heard: [Heard]) -> List<HeardNote> {
  var notes = List<HeardNote>()
  for it in heard {
    if it.is_plucked {
      notes.push(HeardNote { at: it.at, string: it.string, pitches: [] })
    }

    last = notes.find_last_where(note => note.string == it.string) else continue
    notes[last].pitches.push(it.pitch)
  }

  notes
}

fn spelled(pitches: [Int?]) -> Text {
  var numbers = List<Int>()
  for pitch in pitches {
    if name_of(pitch) is :note(number) and numbers.last() != number { numbers.push(number) }
  }

  var names = List<Text>()
  for index, number in numbers {
    is_end = index == 0 or index == numbers.size - 1
    if is_end or (number - numbers[index - 1]) * (number - numbers[index + 1]) > 0 {
      names.push(note_name(number))
    }
  }

  if pitches.has(none) { names.push("×") }
  names.join(" → ")
}

test "in any color, each note sounds as it's written, with the name and moment that it had" (
  whims: List<Whim>,
  cents: Tolerance,
) {
  phrase = phrase_from(steps_from(whims))
  wanted = phrase.notes.map(note => (Int(note.at), names_label(note)))
  for coloring in Coloring.all {
    notes = recolor(phrase, coloring, cents)
    heard = note_by_note(listen_to(notes, :full))
    expect notes.map(note => (Int(note.at), names_label(note))) == wanted
    expect heard.map(it => (it.at, spelled(it.pitches))) == wanted
    expect heard.map(it => it.string) == notes.map(note => note.string())
  }
}
