// The chosen phrase, written out in a row that scrolls sideways.
import browser
import ../playback
import ../session
import ../sheet
import ../rules/phrases { PlayedNote }
import ../rules/words { place_in_writing }
import ../rules/writing { names_label, note_label }

pub view Staff() {
  // Only the row is scrolled, since scrolling the note into view might move the qin.
  task follow_current {
    restart on session.current

    await next_draw()
    staff = document.get_element_by_id("staff") else return
    note = staff.query_selector("[aria-current=true]")?.as<HTMLElement>() else return
    margin = max(staff.client_width - note.offset_width, 0) / 2
    Window.scroll("staff", note.offset_left - margin, 0)
  }

  <ol id="staff" class="staff" aria-label="Notes">
    for index, note in sheet.notes key index {
      <li><WrittenNote note={note} is_current={session.current == index}/></li>
    }
  </ol>
}

view WrittenNote(note: PlayedNote, is_current: Bool) {
  live is_lacking = sheet.coloring.is_lacked_by(note)

  <button
    class="plain written {note.color().class}"
    class.lacking={@is_lacking}
    aria-label="{note_label(note)}{if @is_lacking { ", lacks the color" } else { "" }}"
    aria-current={is_current}
    on.click={playback.play_note(note)}
  >
    <b>{names_label(note)}</b>
    <span class="color {note.color().class}">
      <span class="swatch"></span>{note.color().name}
    </span>
    <small>{place_in_writing(note.fingering)}</small>
  </button>
}
