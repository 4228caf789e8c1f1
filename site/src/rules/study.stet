// A short study that was written for this page. It's in F, and visits the three colors in turn.
import math { tau }
import ./fingering { Fingering, marked_harmonic, open_string }
import ./phrases { Phrase, most_notes }
import ./pitch { StringNumber }
import ./places { Hui, Position }
import ./vibration { Gesture }
import ./ways { place_to_press }

pub const study_name = "The study"
pub const study: Phrase = compose()

const beat_ms = 340
const slide_step_ms = 30

// The notes of open strings and of harmonics are each a string and a number of beats.
fn compose() -> Phrase {
  theme = [(3, 2), (6, 2), (6, 2), (7, 1), (6, 1), (5, 2), (4, 1), (5, 1), (3, 4)]
  var draft = Draft {}
  draft.open_strings([(1, 3), (3, 1), (4, 1), (6, 3), (3, 4)])
  draft.bells(7, theme)
  draft.bells(10, theme)
  draft.sing(7, [53, 55])
  draft.sing(7, [57, 60, 57])
  draft.sing(6, [55, 53])
  draft.open_strings([(3, 4)])
  draft.bells(5, [(1, 1), (2, 1), (3, 2)])
  draft.bells(4, [(5, 1), (4, 2), (3, 0)])
  draft.bells(7, [(6, 0)])
  draft.phrase
}

// What has been written so far, and when the next gesture comes.
type Draft { phrase: Phrase = Phrase(), next_at: Int = 0 }

fn Draft.open_strings(edit self, notes: [(Int, Int)]) {
  for (string, beats) in notes { @pluck(open_string(string), beats) }
}

// Harmonics at one dot.
fn Draft.bells(edit self, hui: Hui, notes: [(Int, Int)]) {
  for (string, beats) in notes { @pluck(marked_harmonic(string, hui), beats) }
}

// One pluck, which the finger carries from note to note, and ends with a vibrato.
fn Draft.sing(edit self, string: StringNumber, notes: [Int]) {
  places = notes.map(note => place_to_press(string, note) else panic("the study is within reach"))
  @pluck(Fingering { string, contact: :pressed(places[0]) }, 1)
  for index in 1..places.size {
    (from, to) = (places[index - 1], places[index])
    for step in 1..8 { @slide(string, from + (to - from) * step / 8, slide_step_ms) }
    @slide(string, to, beat_ms)
  }

  for step in 1..=24 {
    wobble = (500.0 * (tau * F64(step) / 8.0).sin()).to_int() else 0
    @slide(string, places[places.size - 1] + wobble, slide_step_ms)
  }
}

fn Draft.pluck(edit self, fingering: Fingering, beats: Int) {
  @add(Gesture { fingering, is_plucked: true }, beats * beat_ms)
}

fn Draft.slide(edit self, string: StringNumber, position: Position, pause_ms: Int) {
  fingering = Fingering { string, contact: :pressed(position) }
  @add(Gesture { fingering, is_plucked: false }, pause_ms)
}

fn Draft.add(edit self, gesture: Gesture, pause_ms: Int) {
  require not gesture.is_plucked or @phrase.notes.size < most_notes

  @phrase.add(gesture, @next_at)
  @next_at += pause_ms
}
