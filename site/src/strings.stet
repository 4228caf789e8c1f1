// The state of the seven strings. Everything that plays them goes through `play`.
import ./speaker { Speaker }
import ./rules/fingering { Fingering }
import ./rules/motion { Motion }
import ./rules/pitch { StringNumber, string_count }
import ./rules/vibration { Gesture }

pub var motions: List<Motion> = List.filled_by(string_count, index => Motion(index + 1))

var latest_string: StringNumber? = none

// The string that was played last.
pub live latest: Motion? = if @latest_string is some(string) { @motions[string - 1] } else { none }

pub fn is_sounding(fingering: Fingering) -> Bool {
  motion = @motions[fingering.string - 1]
  @latest_string == fingering.string and motion.contact == fingering.contact and motion.is_moving()
}

// Returns whether there was anything to hear.
pub fn play(gesture: Gesture) -> Bool {
  if not @motions[gesture.fingering.string - 1].play(gesture) { return false }
  @latest_string = gesture.fingering.string
  Speaker.play(gesture)
  true
}

task animate {
  run while @motions.any(motion => motion.is_moving())

  var last_frame = await Window.next_frame()
  loop {
    now = await Window.next_frame()

    // The sound goes on fading while a hidden tab gets no frames, so a long gap counts in full.
    seconds = (now - last_frame) / 1000.0
    for edit motion in @motions { motion.advance(seconds) }
    last_frame = now
  }
}
