// The chosen phrase, written out in a row that scrolls sideways.
import ../session
import ../rules/phrases { PlayedNote }
import ../rules/writing { color_label, names_label, note_label, place_label }

pub view Staff() {
  <ol class="staff" aria-label="Notes">
    for index, note in session.notes key index { <li><WrittenNote note={note}/></li> }
  </ol>
}

view WrittenNote(note: PlayedNote) {
  <button
    class="plain written {note.color().name}"
    aria-label={note_label(note)}
    on.click={session.play_note(note)}
  >
    <b>{names_label(note)}</b>
    <span class="color {note.color().name}">
      <span class="swatch"></span>{color_label(note.fingering)}
    </span>
    <small>{place_label(note.fingering)}</small>
  </button>
}
