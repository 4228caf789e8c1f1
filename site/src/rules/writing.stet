// How a phrase's notes are written. Their names come from the model that makes the sound.
import ./fingering { Fingering }
import ./phrases { PlayedNote }
import ./pitch { Name, name_of }
import ./vibration { Gesture, Vibration }
import ./words { place_in_writing }

// The name that a note is plucked with.
pub fn first_name(note: PlayedNote) -> Name { name_of(note.fingering.pitch()) }

// The names after its arrows: each one where it turns back, and the last. If it's then muted, that
// comes after the last.
pub fn later_names(note: PlayedNote) -> List<Name> {
  var names: List<Name> = [first_name(note)]
  for name in names_heard(note) {
    if names.last() == name { continue }
    if names is [.., :note(before), :note(last)]
        and name is :note(next)
        and (before < last) == (last < next) {
      _ = names.pop()
    }

    names.push(name)
  }

  names[1..]
}

// Fading is only exact in short steps.
const longest_step_ms = 100

// What a note is called after each of its moves. A touch finds only the harmonics that are left by
// then, so this lets the string fade.
fn names_heard(note: PlayedNote) -> List<Name> {
  var vibration = Vibration(note.string()), now: Int = note.at, names = List<Name>()
  vibration.play(Gesture { fingering: note.fingering, is_plucked: true })
  for move in note.moves {
    while now < move.at {
      step = min(move.at - now, longest_step_ms)
      vibration.advance(F64(step) / 1000.0)
      now += step
    }

    if not vibration.is_moving() { break }
    fingering = Fingering { ..note.fingering, contact: move.contact }
    vibration.play(Gesture { fingering, is_plucked: false })
    names.push(name_of(vibration.pitch()))
  }

  names
}

// As in "A3 → C4 → A3".
pub fn names_label(note: PlayedNote) -> Text {
  ([first_name(note)] + later_names(note)).map(name => name.label()).join(" → ")
}

// As in "G3, harmonic, string 4, dot 7".
pub fn note_label(note: PlayedNote) -> Text {
  "{names_label(note)}, {note.color().name}, {place_in_writing(note.fingering)}"
}

// What a pluck sounds as, as in "G3, pressed".
pub fn sound_label(fingering: Fingering) -> Text {
  name = name_of(fingering.pitch())
  if name == :muted { "a muted note" } else { "{name.label()}, {fingering.contact.color().name}" }
}
