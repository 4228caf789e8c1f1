// Fingers a phrase afresh, in one color.
import ./fingering { Color, Fingering }
import ./phrases { Phrase, PlayedNote, is_playable }
import ./pitch { Note, StringNumber }
import ./places { Position, hui_position }
import ./ways { Tolerance, ways_to_play }
import ./writing { first_name, later_names }

pub table Coloring | label: Str  | color: Color? {
  as_played        | "As played" | none
  open             | "Open"      | some(:open)
  harmonic         | "Harmonic"  | some(:harmonic)
  pressed          | "Pressed"   | some(:pressed)
}

pub fn Coloring.is_lacked_by(self, note: PlayedNote) -> Bool {
  @color is some(color) and note.color() != color
}

pub fn recolor(phrase: Phrase, coloring: Coloring, tolerance: Tolerance) -> List<PlayedNote> {
  claim result.size == phrase.notes.size

  // Each note is as it was played, or else a way that's offered for its name, at the same moment.
  claim every index, played in phrase.notes {
    result[index] == played
      or (coloring.color is some(color) and is_recolored(result[index], played, color, tolerance))
  }

  // No slide or touch lands on another note, and no note that has moved is cut off or cuts one off.
  claim is_playable(result)
  claim keeps_apart(result, phrase.notes)

  var notes = phrase.notes
  color = coloring.color else return notes
  for index in 0..notes.size {
    if new_way(notes, index, color, tolerance) is some(way) {
      notes[index] = PlayedNote(notes[index].at, way)
    }
  }

  notes
}

spec fn is_recolored(now: PlayedNote, played: PlayedNote, color: Color, cents: Tolerance) -> Bool {
  now.at == played.at and now.moves.is_empty() and may_take(played, now.fingering, color, cents)
}

// A note that's muted, has an arrow or has the color may take no way at all.
spec fn may_take(note: PlayedNote, way: Fingering, color: Color, cents: Tolerance) -> Bool {
  note.color() != color
    and later_names(note).is_empty()
    and first_name(note) is :note(name)
    and Note.of(name) is some(wanted)
    and ways_to_play(wanted, cents).has(way)
    and way.contact.color() == color
}

spec fn keeps_apart(notes: [PlayedNote], played: [PlayedNote]) -> Bool {
  notes.size == played.size and every index, note in notes {
    every other_index, other in notes {
      note == played[index]
        or other_index == index
        or other.string() != note.string()
        or (other.at - note.at).abs() > 100
    }
  }
}

// It's none if the note stays as it was played.
fn new_way(notes: [PlayedNote], index: Size, color: Color, tolerance: Tolerance) -> Fingering? {
  require index < notes.size

  claim if result is some(way) {
    may_take(notes[index], way, color, tolerance) and not is_busy(way.string, notes, index)
  }

  // If there's a way on a free string, the best is taken.
  claim every way: Fingering {
    if may_take(notes[index], way, color, tolerance) and not is_busy(way.string, notes, index) {
      result is some(taken) and is_no_worse(taken, way, last_place(notes[..index]))
    }
  }

  note = notes[index]
  if note.color() == color or not later_names(note).is_empty() { return none }
  :note(name) = first_name(note) else return none
  hand = last_place(notes[..index])
  free = ways_to_play(try Note.of(name), tolerance)
    .filter(way => way.contact.color() == color and not is_busy(way.string, notes, index))

  free.min_by(way => {
    place = way.contact.position() else hand
    ((place - hand).abs(), way.string, place)
  })
}

// The nearer is better, then the lower-numbered string, and then the place toward the bridge.
spec fn is_no_worse(taken: Fingering, other: Fingering, hand: Position) -> Bool {
  (here, there) = (taken.contact.position() else hand, other.contact.position() else hand)
  if (here - hand).abs() != (there - hand).abs() {
    return (here - hand).abs() < (there - hand).abs()
  }

  taken.string < other.string or (taken.string == other.string and here <= there)
}

// Where the last of these notes that has a finger begins.
fn last_place(notes: [PlayedNote]) -> Position {
  notes.filter_map(note => note.fingering.contact.position()).last() else hui_position(7)
}

const shortest_gap_ms = 100

// Whether the note at `index` would get in another's way, on this string.
fn is_busy(string: StringNumber, notes: [PlayedNote], index: Size) -> Bool {
  require index < notes.size

  at = notes[index].at
  for other_index, other in notes {
    if other_index == index or other.string() != string { continue }
    if (other.at - at).abs() <= shortest_gap_ms { return true }
    if other_index < index and other.end() >= at { return true }
  }

  false
}
