// A string as it's drawn. A real one is a blur, and a finger stills it in a tenth of a second, so
// the picture follows the vibration in slow motion.
import math { pi, tau }
import ./fingering { Color, Contact, Fingering }
import ./pitch { StringNumber }
import ./vibration { Gesture, Harmonic, Vibration }

// Higher harmonics have loops that are too small to see.
pub const visible_harmonics = 16

// `contact` is the last thing that the left hand did to the note. `swings` are how far each
// harmonic moves the string, where 1 is the middle of an open string that has just been plucked.
pub type Motion {
  pub readonly vibration: Vibration,
  pub readonly contact: Contact = :open,
  swings: [F64; visible_harmonics] = [0.0; visible_harmonics],
  time: F64 = 0.0,
}

pub fn Motion.new(string: StringNumber) -> Motion { Motion { vibration: Vibration(string) } }

// Returns false if there's nothing to hear, because a finger has only come down on a still string.
pub fn Motion.play(edit self, gesture: Gesture) -> Bool {
  claim result
    == (gesture.is_plucked or any harmonic: Harmonic { (old @vibration).level(harmonic) > 0.0 })

  if not gesture.is_plucked and not @vibration.is_moving() { return false }
  @vibration.play(gesture)
  @contact = gesture.fingering.contact

  // Every pluck starts the whole string swinging, and the finger then divides it.
  if gesture.is_plucked {
    for index, edit swing in @swings { swing = F64(index + 1).pow(-2.3) }
  }

  true
}

// The picture lags behind the sound by about this many seconds.
const lag = 0.17

pub fn Motion.advance(edit self, seconds: F64) {
  if not @is_moving() { return }
  @vibration.advance(seconds)
  @time += seconds
  for index in 0..visible_harmonics {
    target = @settled_swing(index + 1)
    swing = target + (@swings[index] - target) * (-seconds / lag).exp()
    @swings[index] = if swing < 0.001 and target < 0.001 { 0.0 } else { swing }
  }
}

// The lowest harmonic sets the size of the loops, by a square root so that a quiet note still
// shows. Its overtones only ripple them.
fn Motion.settled_swing(self, harmonic: Harmonic) -> F64 {
  lowest = @vibration.lowest_harmonic() else return 0.0
  loudness = @vibration.level(lowest)
  if loudness == 0.0 or not @vibration.favors(harmonic) { return 0.0 }
  @vibration.level(harmonic) / loudness.sqrt() * (F64(lowest) / F64(harmonic)).pow(1.5)
}

pub fn Motion.is_moving(self) -> Bool { @vibration.is_moving() or @widest_swing() > 0.0 }

// Whether a fingering was the last one, and gave its own note. On a string that's already ringing
// it may give a higher one, or none.
pub fn Motion.sounds_as(self, fingering: Fingering) -> Bool {
  @contact == fingering.contact and @vibration.pitch() == fingering.pitch()
}

pub fn Motion.color(self) -> Color {
  if @vibration.lowest_harmonic() is none { :muted } else { @contact.color() }
}

pub fn Motion.widest_swing(self) -> F64 { @swings.max() else 0.0 }

// `reach` is how far a point swings to either side, and `offset` is where it is at the moment.
pub data Swing { reach: F64, offset: F64 }

// The swing at each of `steps + 1` evenly spaced points, from the bridge to the nut or to the
// finger that's pressing.
pub fn Motion.shape(self, steps: Size) -> List<Swing> {
  var shape = List.filled(steps + 1, Swing { reach: 0.0, offset: 0.0 })
  for index, swing in @swings {
    if swing == 0.0 { continue }
    harmonic = F64(index + 1)
    phase = (tau * 2.4 * harmonic.pow(0.6) * @time).cos()
    for step, edit point in shape {
      reach = swing * (pi * harmonic * F64(step) / F64(steps)).sin()
      point.reach = point.reach.hypot(reach)
      point.offset += reach * phase
    }
  }

  shape
}
