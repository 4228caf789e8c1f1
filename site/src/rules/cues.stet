// Cues, which are what the page follows to play by itself, and how a phrase is made into them.
import ./fingering { Fingering }
import ./phrases { Instant, PlayedNote }
import ./speed { Speed }
import ./vibration { Gesture }

// A gesture, and how long to wait after it.
pub data Cue { gesture: Gesture, pause: Duration }

// The gestures that play some notes, from the first one's pluck. The last pause is how long the
// last note stays marked.
pub fn cues_of(notes: [PlayedNote], last_pause: Duration = 1s) -> List<Cue> {
  var timed = List<(Instant, Gesture)>()
  for note in notes {
    timed.push((note.at, Gesture { fingering: note.fingering, is_plucked: true }))
    for move in note.moves {
      fingering = Fingering { string: note.string(), contact: move.contact }
      timed.push((move.at, Gesture { fingering, is_plucked: false }))
    }
  }

  // The sort is stable, so a note's last move comes before a pluck at the same instant.
  timed.sort_by(((at, _)) => at)
  var cues = List<Cue>()
  for index, (at, gesture) in timed {
    pause = timed.get(index + 1).map(next => Duration.from_ms(next.0 - at)) else last_pause
    cues.push(Cue { gesture, pause })
  }

  cues
}

pub fn at_speed(cues: [Cue], speed: Speed) -> List<Cue> {
  // The same things are played, in the same order and rhythm.
  claim result.size == cues.size and every index, cue in cues {
    result[index].gesture.fingering == cue.gesture.fingering
      and result[index].gesture.is_plucked == cue.gesture.is_plucked
      and result[index].pause == match speed {
        :full => cue.pause
        :half => cue.pause * 2
        :quarter => cue.pause * 4
      }
  }

  List.filled_by(cues.size, index => {
    Cue { gesture, pause } = cues[index]
    string = gesture.fingering.string
    next = cues[index + 1..].first_where(cue => cue.gesture.fingering.string == string)

    // A note has to fade as slowly as its finger comes, or that would find its harmonic gone.
    awaits_finger = next?.gesture.is_plucked == false
    Cue {
      gesture: Gesture { ..gesture, speed: if awaits_finger { speed } else { :full } },
      pause: pause * speed.stretch,
    }
  })
}
