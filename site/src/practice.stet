// Practice, which follows her playing on the strings.
import ./strings
import ./rules/phrases { PlayedNote }
import ./rules/pitch { name_of }
import ./rules/practice { Practice }
import ./rules/vibration { Gesture }

// It's none unless Practice is under way.
pub var progress: Practice? = none

pub fn start(notes: [PlayedNote]) { @progress = Practice(notes) }

pub fn hear(gesture: Gesture) {
  if edit @progress is some(so_far) {
    played = gesture.fingering
    if gesture.is_plucked {
      so_far.hear_pluck(played)
    } else {
      so_far.hear_move(played, name_of(strings.pitch_of(played.string)))
    }
  }
}

// She can't finish a note that has died away, or whose string the page has plucked.
task start_lost_note_over {
  run while @progress?.begun_string() is some(string) and not strings.rings_for_her(string)

  if edit @progress is some(so_far) { so_far.start_note_over() }
}

// Returns how far she came, if Practice was under way.
pub fn stop() -> Practice? { @progress.take() }
