// The note that has been chosen, and the ways to play it.
import ./rules/fingering { Fingering }
import ./rules/pitch { Note }
import ./rules/ways { Tolerance, ways_to_play }

pub var note: Note? = none

// This is just wide enough to take in the fifth harmonics, which are up to 22 cents flat.
pub var tolerance: Tolerance = 25

pub live offered: List<Fingering> = if @note is some(note) {
  ways_to_play(note, @tolerance)
} else {
  []
}

pub fn choose(chosen: Note?) { @note = chosen }

pub fn set_tolerance(cents: Tolerance) { @tolerance = cents }
