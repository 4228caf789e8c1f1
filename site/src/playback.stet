// Play, and a written note that's clicked. These two are all that the speed slows.
import ./performer
import ./rules/cues { at_speed, cues_of }
import ./rules/phrases { PlayedNote }
import ./rules/speed { Speed }

pub var speed = Speed.full

// The index of the note that Play has come to.
pub live current: Int? = if performer.playing == :play { performer.notes_begun - 1 } else { none }

pub fn choose_speed(next: Speed) { @speed = next }

pub fn play(notes: [PlayedNote]) { performer.start(:play, at_speed(cues_of(notes), @speed)) }

pub fn play_note(note: PlayedNote) {
  performer.start(:clicked_note, at_speed(cues_of([note]), @speed))
}

pub fn stop() {
  performer.stop(:play)
  performer.stop(:clicked_note)
}
