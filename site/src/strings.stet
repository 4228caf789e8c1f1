// The state of the seven strings. Everything that plays them goes through `play`.
import ./speaker { Speaker }
import ./rules/fingering { Fingering }
import ./rules/motion { Motion }
import ./rules/pitch { StringNumber }
import ./rules/qin { Plucker, Qin }
import ./rules/vibration { Gesture }

pub var qin = Qin()
var caught_up_at = Clock.monotonic()
var latest_string: StringNumber? = none

// The string that was played last.
pub live latest: Motion? = if @latest_string is some(string) {
  @qin.motions[string - 1]
} else {
  none
}

pub fn is_sounding(fingering: Fingering) -> Bool {
  motion = @qin.motions[fingering.string - 1]
  @latest_string == fingering.string and motion.sounds_as(fingering) and motion.is_moving()
}

// Returns whether there was anything to hear.
pub fn play(gesture: Gesture, plucker: Plucker) -> Bool {
  // The speed never touches what she plays herself.
  proved require plucker != :learner or gesture.speed == :full

  // Every pluck goes to the speaker, once and unchanged.
  claim result or not gesture.is_plucked
  claim Speaker.play.calls.size == if result { 1 } else { 0 }
  claim before Speaker.play(sent) { sent == gesture }

  catch_up()
  if not @qin.play(gesture, plucker) { return false }
  @latest_string = gesture.fingering.string
  Speaker.play(gesture)
  true
}

// A slowed note whose piece has ended goes back to fading as usual. Its finger stays where it is,
// and it doesn't become the latest note.
pub fn end_slowing() {
  before = copy @latest_string
  for motion in copy @qin.motions {
    if motion.vibration.speed == :full { continue }
    fingering = Fingering { string: motion.vibration.string, contact: motion.contact }
    _ = play(Gesture { fingering, is_plucked: false }, :piece)
  }

  @latest_string = before
}

// The sound goes on fading while a hidden tab gets no frames, and a piece goes on playing there. So
// the strings are brought up to the present before each gesture, as well as for each frame.
fn catch_up() {
  now = Clock.monotonic()
  @qin.advance((now - @caught_up_at).float_seconds())
  @caught_up_at = now
}

task animate {
  run while @qin.motions.any(motion => motion.is_moving())

  loop {
    _ = await Window.next_frame()
    catch_up()
  }
}
