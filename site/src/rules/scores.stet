// What the page plays by itself: the echo of a note, and a short study.
import math { tau }
import ./fingering { Fingering, marked_harmonic, open_string }
import ./pitch { StringNumber }
import ./places { Hui, Position, string_length }
import ./speed { Speed }
import ./vibration { Gesture }
import ./ways { place_to_press }

// A gesture, and how long to wait after it.
pub data Cue { gesture: Gesture, pause: Duration }

pub fn at_speed(cues: [Cue], speed: Speed) -> List<Cue> {
  // The same things are played, in the same order and rhythm.
  claim result.size == cues.size and every index, cue in cues {
    result[index].gesture.fingering == cue.gesture.fingering
      and result[index].gesture.is_plucked == cue.gesture.is_plucked
      and result[index].pause == match speed {
        :full => cue.pause
        :half => cue.pause * 2
        :quarter => cue.pause * 4
      }
  }

  List.filled_by(cues.size, index => {
    Cue { gesture, pause } = cues[index]
    string = gesture.fingering.string
    next = cues[index + 1..].first_where(cue => cue.gesture.fingering.string == string)

    // A note has to fade as slowly as its finger comes, or that would find its harmonic gone.
    awaits_finger = next?.gesture.is_plucked == false
    Cue {
      gesture: Gesture { ..gesture, speed: if awaits_finger { speed } else { :full } },
      pause: pause * speed.stretch,
    }
  })
}

// Each way is stopped before the next begins, or their colors would run together.
pub fn echo(ways: [Fingering]) -> List<Cue> {
  var cues = List<Cue>()
  for index, way in ways {
    if index > 0 { cues.push(damp(ways[index - 1])) }
    cues.push(pluck(way, 1100ms))
  }

  cues
}

fn pluck(fingering: Fingering, pause: Duration) -> Cue {
  Cue { gesture: Gesture { fingering, is_plucked: true }, pause }
}

fn damp(way: Fingering) -> Cue {
  position = way.contact.position() else string_length
  fingering = Fingering { ..way, contact: :between(position) }
  Cue { gesture: Gesture { fingering, is_plucked: false }, pause: 0ms }
}

const beat = 340ms

// The study was written for this page. It's in F, and visits the three colors in turn.
pub fn study() -> List<Cue> {
  opening = [(1, 3), (3, 1), (4, 1), (6, 3), (3, 4)].map(
    ((string, beats)) => pluck(open_string(string), beat * beats)
  )
  theme = [(3, 2), (6, 2), (6, 2), (7, 1), (6, 1), (5, 2), (4, 1), (5, 1), (3, 4)]
  song = sing(7, [53, 55])
    + sing(7, [57, 60, 57])
    + sing(6, [55, 53])
    + [pluck(open_string(3), beat * 4)]
  opening
    + bells(7, theme)
    + bells(10, theme)
    + song
    + bells(5, [(1, 1), (2, 1), (3, 2)])
    + bells(4, [(5, 1), (4, 2), (3, 0)])
    + bells(7, [(6, 0)])
}

// Harmonics at one dot. Each note is a string and a number of beats.
fn bells(hui: Hui, notes: [(Int, Int)]) -> List<Cue> {
  notes.map(((string, beats)) => pluck(marked_harmonic(string, hui), beat * beats))
}

// One pluck, which the finger carries from note to note, and ends with a vibrato.
fn sing(string: StringNumber, notes: [Int]) -> List<Cue> {
  places = notes.map(note => place_to_press(string, note) else panic("the study is within reach"))
  var cues: List<Cue> = [pluck(Fingering { string, contact: :pressed(places[0]) }, beat)]
  for index in 1..places.size {
    (from, to) = (places[index - 1], places[index])
    for step in 1..=8 { cues.push(slide(string, from + (to - from) * step / 8)) }
    cues[cues.size - 1].pause = beat
  }

  for step in 1..=24 {
    wobble = (500.0 * (tau * F64(step) / 8.0).sin()).to_int() else 0
    cues.push(slide(string, places[places.size - 1] + wobble))
  }

  cues
}

fn slide(string: StringNumber, position: Position) -> Cue {
  fingering = Fingering { string, contact: :pressed(position) }
  Cue { gesture: Gesture { fingering, is_plucked: false }, pause: 30ms }
}
