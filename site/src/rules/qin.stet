// The seven strings, and whose note is on each.
import ./motion { Motion }
import ./pitch { StringNumber, string_count }
import ./vibration { Gesture }

// Who plays a string: the learner, the piece that's under way, or a single way, from the piano or
// the list.
pub type Plucker = learner | piece | way

pub type Qin { pub readonly motions: List<Motion>, plucked_by: Map<StringNumber, Plucker> = Map() }
  claim @motions.size == string_count

pub fn Qin.new() -> Qin {
  Qin { motions: List.filled_by(string_count, index => Motion(index + 1)) }
}

pub fn Qin.is_hers(self, string: StringNumber) -> Bool { @plucked_by.get(string) == :learner }

// Whether a slide or a touch would still be heard, as part of her own note.
pub fn Qin.rings_for_her(self, string: StringNumber) -> Bool {
  @is_hers(string) and @motions[string - 1].vibration.is_moving()
}

// Returns whether there was anything to hear.
pub fn Qin.play(edit self, gesture: Gesture, plucker: Plucker) -> Bool {
  spec played = gesture.fingering.string

  // A note belongs to whoever plucked it, until the next pluck of its string.
  claim every other: StringNumber {
    @plucked_by.get(other)
      == if gesture.is_plucked and other == played {
        some(plucker)
      } else {
        (old @plucked_by).get(other)
      }
  }

  // Every pluck is played. She may slide on or touch any ringing note, and the page only its own.
  claim result
    == (gesture.is_plucked
      or ((old @motions)[played - 1].vibration.is_moving()
        and (plucker == :learner or (old @plucked_by).get(played) == plucker)))

  // What isn't played changes nothing, and nothing reaches another string.
  claim every other: StringNumber {
    (result and other == played) or identical(@motions[other - 1], (old @motions)[other - 1])
  }

  string = gesture.fingering.string
  if gesture.is_plucked { @plucked_by[string] = plucker }
  if plucker != :learner and @plucked_by.get(string) != plucker { return false }
  @motions[string - 1].play(gesture)
}

pub fn Qin.advance(edit self, seconds: F64) {
  claim @plucked_by == old @plucked_by

  for edit motion in @motions { motion.advance(seconds) }
}
