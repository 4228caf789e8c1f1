// The phrase that's written out, and what's being done with it.
import ./performer
import ./player
import ./rules/phrases { PlayedNote, cues_of, study }

pub live notes: List<PlayedNote> = study.notes

pub fn play_note(note: PlayedNote) { performer.start(:note, cues_of([note])) }

// The index of the note that Play has come to.
pub live current: Int? = if performer.playing == :phrase { performer.notes_begun - 1 } else { none }

pub live is_under_way = performer.playing == :phrase

pub fn play() {
  begin()
  performer.start(:phrase, cues_of(@notes))
}

fn begin() {
  stop()

  // The prompter is below the qin, which comes first if the window is too short for both.
  if player.hands.fingers.is_empty() {
    Window.scroll_into_view("prompter")
    Window.scroll_into_view("qin")
  }
}

pub fn stop() { stop_reading() }

// This is called whenever the written notes may change.
pub fn stop_reading() {
  performer.stop(:phrase)
  performer.stop(:note)
}
