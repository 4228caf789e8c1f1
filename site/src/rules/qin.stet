// The seven strings, and whose note is on each.
import ./motion { Motion }
import ./pitch { StringNumber, string_count }
import ./vibration { Gesture }

// Who plays a string: the learner, the piece that's under way, or a single way, from the piano or
// the list.
pub type Plucker = learner | piece | way

pub type Qin { pub readonly motions: List<Motion>, plucked_by: Map<StringNumber, Plucker> = Map() }
  claim @motions.size == string_count

pub fn Qin.new() -> Qin {
  Qin { motions: List.filled_by(string_count, index => Motion(index + 1)) }
}

pub fn Qin.motion(self, string: StringNumber) -> read Motion { @motions[string - 1] }

// Whether a slide or a touch would still be heard, as part of her own note.
pub fn Qin.rings_for_her(self, string: StringNumber) -> Bool {
  @plucked_by.get(string) == :learner and @motion(string).vibration.is_moving()
}

// What came of a gesture. If it was heard, it played a note that the same plucker began, or
// another's.
pub type Effect = unheard | own_note | anothers_note

pub fn Qin.play(edit self, gesture: Gesture, plucker: Plucker) -> Effect {
  spec played = gesture.fingering.string

  // A note belongs to whoever plucked it, until the next pluck of its string.
  claim every other: StringNumber {
    @plucked_by.get(other)
      == if gesture.is_plucked and other == played {
        some(plucker)
      } else {
        (old @plucked_by).get(other)
      }
  }

  // Every pluck is played. She may slide on or touch any ringing note, and the page only its own.
  claim (result != :unheard)
    == (gesture.is_plucked
      or ((old @motions)[played - 1].vibration.is_moving()
        and (plucker == :learner or (old @plucked_by).get(played) == plucker)))

  claim (result == :own_note) == (result != :unheard and @plucked_by.get(played) == plucker)

  // What isn't played changes nothing, and nothing reaches another string.
  claim every other: StringNumber {
    (result != :unheard and other == played)
      or identical(@motions[other - 1], (old @motions)[other - 1])
  }

  string = gesture.fingering.string
  if gesture.is_plucked { @plucked_by[string] = plucker }
  is_own = @plucked_by.get(string) == plucker
  if not is_own and plucker != :learner { return :unheard }
  if not @motions[string - 1].play(gesture) { return :unheard }
  if is_own { :own_note } else { :anothers_note }
}

pub fn Qin.advance(edit self, seconds: F64) {
  claim @plucked_by == old @plucked_by

  for edit motion in @motions { motion.advance(seconds) }
}
