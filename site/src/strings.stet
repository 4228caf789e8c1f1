// The state of the seven strings. Every gesture that reaches them goes through `sound`.
import ./speaker { Speaker }
import ./rules/fingering { Fingering }
import ./rules/motion { Motion }
import ./rules/pitch { StringNumber }
import ./rules/qin { Effect, Plucker, Qin }
import ./rules/vibration { Gesture }

var qin = Qin()
var caught_up_at = Clock.monotonic()
var latest_string: StringNumber? = none

pub live motions: [Motion] = @qin.motions

// The string that was played last.
pub live latest: Motion? = if @latest_string is some(string) { @qin.motion(string) } else { none }

// It's none if the string is muted.
pub fn pitch_of(string: StringNumber) -> Int? { @qin.motion(string).vibration.pitch() }

pub fn rings_for_her(string: StringNumber) -> Bool { @qin.rings_for_her(string) }

pub fn is_sounding(fingering: Fingering) -> Bool {
  motion = @qin.motion(fingering.string)
  @latest_string == fingering.string and motion.sounds_as(fingering) and motion.is_moving()
}

pub fn play(gesture: Gesture, plucker: Plucker) -> Effect {
  // The speed never touches what she plays herself.
  proved require plucker != :learner or gesture.speed == :full

  // It keeps the promises of `sound`, for the gesture that it was given.
  claim result != :unheard or not gesture.is_plucked
  claim Speaker.play.calls.size == if result != :unheard { 1 } else { 0 }
  claim before Speaker.play(sent) { sent == gesture }

  effect = sound(gesture, plucker)
  if effect != :unheard { @latest_string = gesture.fingering.string }
  effect
}

// A slowed note whose piece has ended goes back to fading as usual. The synthesizer has strings of
// its own, on the audio thread, and learns of a speed only with a gesture. So both get one that
// holds the finger where it is, at full speed.
pub fn end_slowing() {
  for motion in copy @qin.motions {
    if motion.vibration.speed == :full { continue }
    fingering = Fingering { string: motion.vibration.string, contact: motion.contact }
    _ = sound(Gesture { fingering, is_plucked: false, speed: :full }, :piece)
  }
}

// Gives a gesture to the strings that are drawn and to those that are heard, so that they agree.
fn sound(gesture: Gesture, plucker: Plucker) -> Effect {
  // Every pluck goes to the speaker, once and unchanged.
  claim result != :unheard or not gesture.is_plucked
  claim Speaker.play.calls.size == if result != :unheard { 1 } else { 0 }
  claim before Speaker.play(sent) { sent == gesture }

  catch_up()
  effect = @qin.play(gesture, plucker)
  if effect != :unheard { Speaker.play(gesture) }
  effect
}

// The sound goes on fading while a hidden tab gets no frames, and a piece goes on playing there. So
// the strings are brought up to the present before each gesture, as well as for each frame.
fn catch_up() {
  now = Clock.monotonic()
  @qin.advance((now - @caught_up_at).float_seconds())
  @caught_up_at = now
}

task animate {
  run while @qin.motions.any(motion => motion.is_moving())

  loop {
    _ = await Window.next_frame()
    catch_up()
  }
}
