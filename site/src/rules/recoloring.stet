// Fingers a phrase afresh, in one color.
import ./fingering { Color, Fingering }
import ./phrases { Phrase, PlayedNote }
import ./pitch { Note, StringNumber }
import ./places { Position, hui_position }
import ./ways { Tolerance, ways_to_play }
import ./writing { first_name, later_names }

pub table Coloring | label: Str  | color: Color? {
  as_played        | "As played" | none
  open             | "Open"      | some(:open)
  harmonic         | "Harmonic"  | some(:harmonic)
  pressed          | "Pressed"   | some(:pressed)
}

pub fn Coloring.is_lacked_by(self, note: PlayedNote) -> Bool {
  @color is some(color) and note.color() != color
}

pub fn recolor(phrase: Phrase, coloring: Coloring, tolerance: Tolerance) -> List<PlayedNote> {
  var notes = phrase.notes
  color = coloring.color else return notes
  for index in 0..notes.size {
    if new_way(notes, index, color, tolerance) is some(way) {
      notes[index] = PlayedNote(notes[index].at, way)
    }
  }

  notes
}

// It's none if the note stays as it was played.
fn new_way(notes: [PlayedNote], index: Size, color: Color, tolerance: Tolerance) -> Fingering? {
  note = notes[index]
  if note.color() == color or not later_names(note).is_empty() { return none }
  :note(name) = first_name(note) else return none
  hand = last_place(notes[..index])
  free = ways_to_play(try Note.of(name), tolerance)
    .filter(way => way.contact.color() == color and not is_busy(way.string, notes, index))

  free.min_by(way => {
    place = way.contact.position() else hand
    ((place - hand).abs(), way.string, place)
  })
}

// Where the last of these notes that has a finger begins.
fn last_place(notes: [PlayedNote]) -> Position {
  notes.filter_map(note => note.fingering.contact.position()).last() else hui_position(7)
}

const shortest_gap_ms = 100

// Whether the note at `index` would get in another's way, on this string.
fn is_busy(string: StringNumber, notes: [PlayedNote], index: Size) -> Bool {
  at = notes[index].at
  for other_index, other in notes {
    if other_index == index or other.string() != string { continue }
    if (other.at - at).abs() <= shortest_gap_ms { return true }
    if other_index < index and other.end() >= at { return true }
  }

  false
}
