// The seven strings, and whose note is on each.
import ./motion { Motion }
import ./pitch { StringNumber, string_count }
import ./vibration { Gesture }

// Besides hers, the page has a hand for the piece that's under way, and one for a single way, from
// the piano or the list.
pub type Hand = hers | piece | way

pub type Qin { pub readonly motions: List<Motion>, plucked_by: Map<StringNumber, Hand> = Map() }
  claim @motions.size == string_count

pub fn Qin.new() -> Qin {
  Qin { motions: List.filled_by(string_count, index => Motion(index + 1)) }
}

pub fn Qin.is_hers(self, string: StringNumber) -> Bool { @plucked_by.get(string) == :hers }

// Whether a slide or a touch would still be heard, as part of her own note.
pub fn Qin.rings_for_her(self, string: StringNumber) -> Bool {
  @is_hers(string) and @motions[string - 1].vibration.is_moving()
}

// Returns whether there was anything to hear.
pub fn Qin.play(edit self, gesture: Gesture, hand: Hand) -> Bool {
  spec played = gesture.fingering.string

  // A note belongs to the hand that plucked it, until the next pluck of its string.
  claim every other: StringNumber {
    @plucked_by.get(other)
      == if gesture.is_plucked and other == played {
        some(hand)
      } else {
        (old @plucked_by).get(other)
      }
  }

  // Every pluck is played. She may slide on or touch any ringing note, and the page only its own.
  claim result
    == (gesture.is_plucked
      or ((old @motions)[played - 1].vibration.is_moving()
        and (hand == :hers or (old @plucked_by).get(played) == hand)))

  // What isn't played changes nothing, and nothing reaches another string.
  claim every other: StringNumber {
    (result and other == played) or identical(@motions[other - 1], (old @motions)[other - 1])
  }

  string = gesture.fingering.string
  if gesture.is_plucked { @plucked_by[string] = hand }
  if hand != :hers and @plucked_by.get(string) != hand { return false }
  @motions[string - 1].play(gesture)
}

pub fn Qin.advance(edit self, seconds: F64) {
  claim @plucked_by == old @plucked_by

  for edit motion in @motions { motion.advance(seconds) }
}
