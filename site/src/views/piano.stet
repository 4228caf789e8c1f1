// A row of piano keys for choosing a note. Each is marked if an open string or a harmonic plays it.
import ../finder
import ../session
import ../rules/pitch { Note, highest_note, lowest_note, note_name }
import ../rules/ways { ways_to_play }

pub view Piano() {
  <div class="piano" role="radiogroup" aria-label="Note">
    for note in lowest_note..=highest_note { <PianoKey note={note}/> }
  </div>
}

view PianoKey(note: Note) {
  live colors = ways_to_play(note, finder.tolerance).map(way => way.contact.color())
  live is_black = note % 12 is 1 | 3 | 6 | 8 | 10

  <div class="piano-key" class.black={@is_black} title={note_name(note)}>
    <input
      type="radio"
      name="note"
      aria-label={note_name(note)}
      checked={finder.note == note}
      on.click={session.choose_note(note)}
    />
    if @colors.has(:open) { <span class="open"><span class="swatch"></span></span> }
    if @colors.has(:harmonic) { <span class="harmonic"><span class="swatch"></span></span> }
    if not @is_black {
      <span class="letter" class.octave={note % 12 == 0} aria-hidden="true">{note_name(note)}</span>
    }
  </div>
}
