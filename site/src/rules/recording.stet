// What she has played since Record. A busy page doesn't always hear of her gestures in order, so
// they're made into a phrase only at the end.
import ./phrases { Instant, Phrase, longest_ms, most_notes }
import ./stamps { Stamp, Stamped }

pub type Recording {
  played: List<Stamped> = [],
  first_pluck: Stamp? = none,
  pub readonly note_count: Int = 0,
}
  claim @note_count == @played.count(it => it.gesture.is_plucked) and @note_count <= most_notes
  // Its time runs from the earliest pluck, which needn't be the first that the page heard of.
  claim match @first_pluck {
    some(first) => (any it in @played { it.gesture.is_plucked and it.stamp == first })
      and every it in @played { not it.gesture.is_plucked or first <= it.stamp }
    none => every it in @played { not it.gesture.is_plucked }
  }

pub fn Recording.new() -> Recording { Recording {} }

pub fn Recording.is_out_of_time(self, stamp: Stamp) -> Bool {
  @first_pluck is some(first) and Int(stamp) - Int(first) >= longest_ms
}

// Returns false for a 65th pluck, so all that's taken here will fit in a phrase.
pub fn Recording.add(edit self, next: Stamped) -> Bool {
  claim result == (not next.gesture.is_plucked or old @note_count < 64)
  claim @played == if result { old @played + [next] } else { old @played }

  if next.gesture.is_plucked {
    if @note_count == most_notes { return false }
    @note_count += 1
    @first_pluck = min(next.stamp, @first_pluck else next.stamp)
  }

  @played.push(next)
  true
}

pub fn Recording.phrase(self) -> Phrase {
  // Each note is one of her plucks, as long after the first as she played it.
  claim every note in result.notes {
    @first_pluck is some(first) and any it in @played {
      it.gesture.is_plucked
        and it.gesture.fingering == note.fingering
        and Int(it.stamp) - Int(first) == note.at
    }
  }

  var phrase = Phrase()
  first = @first_pluck else return phrase
  in_order = @played.sorted_by(it => it.stamp)
  for index, it in in_order {
    invariant phrase.notes.size <= in_order[..index].count(done => done.gesture.is_plucked)

    at = Instant.of(Int(it.stamp) - Int(first)) else continue

    // allow(slow-guard): it looks at no more than 64 notes.
    phrase.add(it.gesture, at)
  }

  phrase
}
