// The line under the qin that shows the current note, and has the button that stops a phrase.
import icons { Icon }
import ../library
import ../playback
import ../practice
import ../recorder { Ending }
import ../session { Outcome }
import ../sheet
import ../rules/phrases { most_notes }
import ../rules/words { place_in_writing }
import ../rules/writing { names_label, sound_label }

pub view Prompter() {
  <div id="prompter" class="prompter">
    <div class="words">
      if session.current_note is some(note) {
        <p class="current {note.color().class}">
          <b>{names_label(note)}</b>
          <span>" {note.color().name}, {place_in_writing(note.fingering)}"</span>
        </p>
      }

      // What's counted off at each note isn't read aloud over the music.
      <p class="message" aria-live={if @is_counting { "off" } else { "polite" }}>
        {@message}
      </p>
    </div>
    if session.is_under_way {
      <button class="primary small" on.click={session.stop()}>
        <Icon name={icons.square}/>"Stop"
      </button>
    }
  </div>
}

live is_counting = playback.current is not none or recorder.has_first_pluck

live message: Text = match (recorder.note_count, session.current, session.outcome) {
  (some(0), _, _) => "Recording will begin at your first pluck."
  (some(count), _, _) => "Recording: {count} of up to {most_notes} notes."
  (_, some(index), _) => progress("Note {index + 1} of {sheet.notes.size}.")
  (_, _, some(outcome)) => report(outcome, sheet.name, library.has_failed)
  _ if library.has_failed => "A phrase couldn't be saved."
  _ => "Record a phrase of your own, or play or practice the one below."
}

fn progress(place: Str) -> Text {
  so_far = practice.progress else return place
  match (so_far.last_miss, so_far.next_name()) {
    (some(miss), _) => "Miss {so_far.misses}: you played {sound_label(miss)}."
    (_, some(:muted)) => "{place} Now mute it."
    (_, some(name)) => "{place} Now take it to {name.label()}."
    _ => "{place} Play it at the mark."
  }
}

fn report(outcome: Outcome, name: Str, has_failed: Bool) -> Text {
  match outcome {
    :nothing_played => "Nothing was plucked, so nothing was kept."
    :kept(ending) if has_failed => "{why(ending)} “{name}” couldn't be saved."
    :kept(ending) => "{why(ending)} It's kept as “{name}”."
    :practiced(misses, is_over) => "Practice {if is_over { "finished" } else { "stopped" }}, with {misses.with_noun("miss", "misses")}."
  }
}

table why(ending: Ending) -> Str {
  :stopped      => "Recording stopped."
  :out_of_time  => "Recording ended by itself, after 60 seconds."
  :out_of_notes => "Recording ended by itself, with 64 notes."
}
