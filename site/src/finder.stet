// The note that has been chosen, and the ways to play it.
import ./strings
import ./rules/fingering { Fingering }
import ./rules/pitch { Note }
import ./rules/vibration { Gesture }
import ./rules/ways { Tolerance, ways_to_play }

pub var note: Note? = none

// This is just wide enough to take in the fifth harmonics, which are up to 22 cents flat.
pub var tolerance: Tolerance = 25

pub live offered: List<Fingering> = if @note is some(note) {
  ways_to_play(note, @tolerance)
} else {
  []
}

pub fn choose(chosen: Note) {
  @note = chosen
  if @offered.first() is some(way) { demonstrate(way) }
}

pub fn clear() { @note = none }

pub fn set_tolerance(cents: Tolerance) { @tolerance = cents }

pub fn demonstrate(way: Fingering) { strings.play(Gesture { fingering: way, is_plucked: true }) }
