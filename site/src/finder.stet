// The note that has been chosen, and the ways to play it.
import ./performer
import ./session
import ./strings
import ./rules/echo { echo_of }
import ./rules/fingering { Fingering }
import ./rules/pitch { Note }
import ./rules/vibration { Gesture }
import ./rules/ways { Tolerance, ways_to_play }

pub var note: Note? = none

// This is just wide enough to take in the fifth harmonics, which are up to 22 cents flat.
pub var tolerance: Tolerance = 25

pub live offered: List<Fingering> = if @note is some(note) {
  ways_to_play(note, @tolerance)
} else {
  []
}

pub fn choose(chosen: Note) {
  performer.stop(:echo)
  @note = chosen
  if @offered.first() is some(way) { demonstrate(way) }
}

pub fn clear() {
  performer.stop(:echo)
  @note = none
}

pub fn set_tolerance(cents: Tolerance) {
  performer.stop(:echo)
  session.stop_reading()
  @tolerance = cents
}

pub fn demonstrate(way: Fingering) {
  performer.stop(:echo)
  _ = strings.play(Gesture { fingering: way, is_plucked: true }, :way)
}

pub fn toggle_echo() { performer.toggle(:echo, echo_of(@offered)) }

// Chooses the note of a sound that has just been played, and plays it in each of its ways.
pub fn echo(chosen: Note) {
  performer.stop(:echo)
  @note = chosen
  toggle_echo()
}
