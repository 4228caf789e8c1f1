// The line under the qin that shows the current note, and has the button that stops a phrase.
import icons { Icon }
import ../library
import ../session { Ending }
import ../rules/phrases { most_notes }
import ../rules/writing { color_label, names_label, place_label }

pub view Prompter() {
  <div id="prompter" class="prompter">
    <div class="words">
      if session.current is some(index) and session.notes.get(index) is some(note) {
        <p class="current {note.color().name}">
          <b>{names_label(note)}</b>
          <span>" {color_label(note.fingering)}, {place_label(note.fingering)}"</span>
        </p>
      }

      // What's counted off at each note isn't read aloud over the music.
      <p aria-live={if @is_counting { "off" } else { "polite" }}>
        {@message}
      </p>
    </div>
    if session.is_under_way {
      <button class="primary small" on.click={session.stop()}>
        <Icon name={icons.square}/>"Stop"
      </button>
    }
  </div>
}

live is_counting = session.current is not none or (session.recorded_count else 0) > 0

live message: Text = match (session.recorded_count, session.current, session.outcome) {
  (some(0), _, _) => "Recording will begin at your first pluck."
  (some(count), _, _) => "Recording: {count} of up to {most_notes} notes."
  (_, some(index), _) => "Note {index + 1} of {session.notes.size}"
  (_, _, some(:nothing_played)) => "Nothing was plucked, so nothing was kept."
  (_, _, some(:kept(ending))) if library.has_failed =>
    "{why(ending)} “{session.name}” couldn't be saved."
  (_, _, some(:kept(ending))) => "{why(ending)} It's kept as “{session.name}”."
  _ if library.has_failed => "A phrase couldn't be saved."
  _ => "Record a phrase of your own, or play or practice the one below."
}

table why(ending: Ending) -> Str {
  :stopped      => "Recording stopped."
  :out_of_time  => "Recording ended by itself, after 60 seconds."
  :out_of_notes => "Recording ended by itself, with 64 notes."
}
