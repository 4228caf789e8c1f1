// The phrase that's written out, and what's being done with it.
import ./performer
import ./rules/phrases { PlayedNote, cues_of, study }

pub live notes: List<PlayedNote> = study.notes

pub fn play_note(note: PlayedNote) { performer.start(:note, cues_of([note])) }
