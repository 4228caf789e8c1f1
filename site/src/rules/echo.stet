// The echo of a note, which plays each of its ways in turn.
import ./cues { Cue }
import ./fingering { Fingering }
import ./places { string_length }
import ./vibration { Gesture }

// Each way is stopped before the next begins, or their colors would run together.
pub fn echo_of(ways: [Fingering]) -> List<Cue> {
  var cues = List<Cue>()
  for index, way in ways {
    if index > 0 { cues.push(damp(ways[index - 1])) }
    cues.push(Cue { gesture: Gesture { fingering: way, is_plucked: true }, pause: 1100ms })
  }

  cues
}

fn damp(way: Fingering) -> Cue {
  position = way.contact.position() else string_length
  fingering = Fingering { ..way, contact: :between(position) }
  Cue { gesture: Gesture { fingering, is_plucked: false }, pause: 0ms }
}
