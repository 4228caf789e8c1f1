import ./cues { cues_of }
import ./playing { Step, move, phrase_from, pluck, press, touch }
import ./recoloring { Coloring, recolor }
import ./study { study }
import ./vibration { Vibration }
import ./words { place_in_writing }

fn practice_after(notes: [PlayedNote], played: [Step]) -> Practice {
  var practice = Practice(notes), vibrations = List.filled_by(7, index => Vibration(index + 1))
  for step in played {
    fingering = step.gesture.fingering
    edit vibration = vibrations[fingering.string - 1]
    vibration.play(step.gesture)
    if step.gesture.is_plucked {
      practice.hear_pluck(fingering)
    } else {
      practice.hear_move(fingering, name_of(vibration.pitch()))
    }
  }

  practice
}

// Returns the note that's waited for after `played`, and the number of misses.
fn practiced(notes: [PlayedNote], played: [Step]) -> (Int, Int) {
  practice = practice_after(notes, played)
  (practice.index, practice.misses)
}

test "a pluck passes with the name and the color, on any string, and otherwise misses" {
  g3 = phrase_from([pluck(0, 4, touch(7))]).notes
  expect practiced(g3, [pluck(0, 1, touch(5))]) == (1, 0)
  for wrong in [pluck(0, 4, press(7)), pluck(0, 4, touch(4)), pluck(0, 4, :between(45_000))] {
    expect practiced(g3, [wrong]) == (0, 1)
  }

  // A touch by itself is neither.
  expect practiced(g3, [pluck(0, 4, :open), move(0, 4, touch(7))]) == (0, 1)
}

test "muted notes are skipped, wherever they are" {
  muted = pluck(0, 1, :between(45_000))
  notes = phrase_from([muted, pluck(0, 2, :open), muted, muted, pluck(0, 3, :open), muted]).notes
  expect practiced(notes, []) == (1, 0)
  expect practiced(notes, [pluck(0, 2, :open)]) == (4, 0)
  expect practiced(notes, [pluck(0, 2, :open), pluck(0, 3, :open)]) == (6, 0)
  expect Practice(phrase_from([muted]).notes).is_over()
}

// On string 7, A3 is at dot 9, B3 at dot 8, C4 at 56% and D4 at dot 7.
test "a note with arrows has to be taken through its names, in order, on its own string" {
  note = study.notes[24..25]
  (a3, c4, back) = (pluck(0, 7, press(9)), move(0, 7, :pressed(47_100)), move(0, 7, press(9)))
  expect practiced(note, [a3]) == (0, 0)
  expect practiced(note, [a3, c4]) == (0, 0)
  expect practiced(note, [a3, move(0, 7, press(8)), back]) == (0, 0)
  expect practiced(note, [a3, c4, back]) == (1, 0)
  expect practiced(note, [a3, move(0, 7, press(7)), move(0, 7, press(10))]) == (1, 0)
  expect practiced(note, [pluck(0, 6, press(7)), a3, move(0, 6, :pressed(42_010)), back]) == (0, 1)

  // Plucking it again starts it over, and so does a miss on its string, or muting it.
  expect practiced(note, [a3, c4, a3, move(0, 7, :pressed(56_010))]) == (0, 0)
  expect practiced(note, [a3, c4, pluck(0, 7, press(8)), back]) == (0, 1)
  expect practiced(note, [a3, c4, move(0, 7, touch(7)), back]) == (0, 0)
  expect practiced(note, [a3, c4, pluck(0, 1, :open), back]) == (1, 1)
}

test "a note that she mutes starts over as one that has died does, with no miss left showing" {
  played = [pluck(0, 7, press(9)), pluck(0, 1, :open), move(0, 7, touch(7))]
  practice = practice_after(study.notes[24..25], played)
  expect practice.next_name() is none and practice.last_miss is none and practice.misses == 1
}

test "a touch has to give the very name, which may be a muted one" {
  octave = phrase_from([pluck(0, 1, :open), move(100, 1, touch(7))]).notes
  expect practiced(octave, [pluck(0, 1, :open), move(0, 1, touch(4))]) == (0, 0)
  expect practiced(octave, [pluck(0, 1, :open), move(0, 1, touch(7))]) == (1, 0)
  damped = phrase_from([pluck(0, 1, :open), move(100, 1, :between(45_000))]).notes
  expect practiced(damped, [pluck(0, 1, :open)]) == (0, 0)
  expect practiced(damped, [pluck(0, 1, :open), move(0, 1, :between(30_000))]) == (1, 0)
}

test "playing the study as it's written passes it, in any color" {
  for coloring in Coloring.all {
    notes = recolor(study, coloring, 25)
    expect practiced(notes, cues_of(notes).map(cue => Step { at: 0, gesture: cue.gesture }))
      == (34, 0)
  }
}

fn marked(recorded: [Step], played: [Step]) -> Text? {
  way = try practice_after(phrase_from(recorded).notes, played).mark()
  "{way.contact.color().name}, {place_in_writing(way)}"
}

test "the mark leads a pressed note through its names, on the string where she began it" {
  (a3, c4, back) = (pluck(0, 7, press(9)), move(0, 7, :pressed(47_100)), move(0, 7, press(9)))
  (note, elsewhere) = ([a3, c4, back], pluck(0, 5, press(7)))
  expect marked(note, []) == "pressed, string 7, dot 9"
  expect marked(note, [a3]) == "pressed, string 7, dot 7.6"
  expect marked(note, [a3, move(0, 7, press(8))]) == "pressed, string 7, dot 7.6"
  expect marked(note, [a3, c4]) == "pressed, string 7, dot 9"
  expect marked(note, note) is none
  expect marked(note, [elsewhere]) == "pressed, string 5, dot 6.2"
  expect marked(note, [elsewhere, move(0, 5, press(6))]) == "pressed, string 5, dot 7"

  // It goes back to the written place only once she has lost the note.
  expect marked(note, [elsewhere, pluck(0, 1, :open)]) == "pressed, string 5, dot 6.2"
  for loss in [pluck(0, 5, :open), move(0, 5, touch(7))] {
    expect marked(note, [elsewhere, loss]) == "pressed, string 7, dot 9"
  }
}

test "the mark stays at the written place for ×, a name that's out of reach, or another color" {
  (g3, on_7) = (pluck(0, 4, press(7)), pluck(0, 7, press(10)))
  for last in [move(0, 4, :between(45_000)), move(0, 4, press(10))] {
    expect marked([g3, last], [on_7]) == "pressed, string 4, dot 7"
  }

  expect marked([on_7, move(0, 7, press(1))], [g3]) == "pressed, string 7, dot 10"
  open = [pluck(0, 1, :open), move(0, 1, press(7))]
  expect marked(open, [open[0], move(0, 1, press(9))]) == "open, string 1"
  expect marked([pluck(0, 1, touch(7)), move(0, 1, touch(9))], [pluck(0, 1, touch(7))])
    == "harmonic, string 1, dot 7"
}

test "the mark goes above the piano's notes, and down to the string's own" {
  a3 = pluck(0, 7, press(9))
  expect marked([a3, move(0, 7, :pressed(9_340))], [a3]) == "pressed, string 7, dot 0.89"
  expect marked([a3, move(0, 7, :pressed(83_000))], [a3]) == "pressed, string 7, dot 13.9"
}
