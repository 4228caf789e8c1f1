// The touch rules as a listener would put them. This is for the prover, and not for the page.
import ./decay { has_faded }
import ./fingering { Fingering }
import ./speed { Speed }
import ./vibration { Gesture, Harmonic, Vibration }

// The synthesizer works in blocks of 128 samples. At 44.1 or 48 kHz, these take about 1/3 second.
const blocks = 120

// Plucks a string that may be doing anything, and returns a harmonic's level after those blocks.
// `block` is the length of one, in seconds.
pub fn level_after_pluck(
  before: Vibration,
  fingering: Fingering,
  speed: Speed,
  harmonic: Harmonic,
  block: F64,
) -> F64 {
  require 0.0025 <= block <= 0.003

  // A touch between nodes has left nothing, and one at a node only multiples of its denominator.
  claim if fingering.contact is :between(_) { result == 0.0 }
  claim if fingering.contact is :node(node) and harmonic % node.denominator != 0 { result == 0.0 }

  // The note itself is still ringing.
  claim if fingering.contact is :node(node) and harmonic == node.denominator { result >= 0.08 }
  claim if fingering.contact is :open and harmonic == 1 { result >= 0.08 }

  var vibration = copy before
  vibration.play(Gesture { fingering, is_plucked: true, speed })
  spec start = vibration
  spec frequency = start.fundamental() * F64(harmonic)
  spec is_favored = start.favors(harmonic)
  spec is_note = is_favored and start.level(harmonic) >= 0.99 and frequency <= 1500.0
  prove if start.length == 84_000 and harmonic <= 8 { frequency <= 1500.0 } by {
    cases start.string
  }

  for done in 0..blocks {
    // Time changes only the levels, so the harmonic keeps its frequency and whether it is favored.
    invariant vibration.favors(harmonic) == is_favored
    invariant vibration.string == start.string and vibration.length == start.length
    invariant is_favored or vibration.level(harmonic) <= ceilings[done]
    invariant done == 0 or vibration.level(harmonic) == 0.0 or vibration.level(harmonic) >= 0.0003
    invariant not is_note or vibration.level(harmonic) >= floors[done]

    spec level = vibration.level(harmonic)
    vibration.advance(block)
    proof one_block(
      vibration.level(harmonic),
      level,
      is_favored,
      frequency,
      block,
      ceilings[done],
      floors[done],
    )
    proof next_bounds(done)
  }

  vibration.level(harmonic)
}

// How loud a damped harmonic can be after each number of blocks, and how quiet the note can be.
const ceilings: List<F64> = List.filled_by(blocks + 1, done => 1.26 * 0.932.powi(done))
const floors: List<F64> = List.filled_by(blocks + 1, done => 0.98 * 0.98.powi(done))

proof fn next_bounds(done: Int) {
  require 0 <= done < blocks
  claim 0.0002 <= ceilings[done] <= 2.0 and ceilings[done + 1] >= 0.9315 * ceilings[done]
  claim 0.085 <= floors[done] <= 2.0 and floors[done + 1] <= 0.9801 * floors[done]
}

proof fn one_block(
  level: F64,
  before: F64,
  is_favored: Bool,
  frequency: F64,
  block: F64,
  ceiling: F64,
  floor: F64,
) {
  require has_faded(level, before, is_favored, frequency, block),
    0.0025 <= block <= 0.003,
    before <= 1.25

  claim if not is_favored and 0.0002 <= ceiling <= 2.0 and before <= ceiling {
    level <= 0.9315 * ceiling
  }

  claim if is_favored and frequency <= 1500.0 and 0.085 <= floor <= before {
    level >= 0.9801 * floor
  }
}
