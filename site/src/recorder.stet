// Record, which gathers her playing into a phrase.
import ./rules/phrases { Phrase }
import ./rules/recording { Recording }
import ./rules/stamps { Stamped }

// Why a recording ended.
pub type Ending = stopped | out_of_time | out_of_notes

var recording: Recording? = none

// It's none unless a recording is under way.
pub live note_count: Int? = @recording?.note_count
pub live has_first_pluck = (@note_count else 0) > 0

pub fn start() { @recording = Recording() }

// Returns the limit that keeps a gesture out, if one does. A timer can be late, so the 60 seconds
// are checked here too.
pub fn hear(played: Stamped) -> Ending? {
  if edit @recording is some(so_far) {
    if so_far.is_out_of_time(played.stamp) { return :out_of_time }
    if not so_far.add(played) { return :out_of_notes }
  }

  none
}

// Returns what was recorded, if a recording was under way.
pub fn stop() -> Phrase? { @recording.take()?.phrase() }
