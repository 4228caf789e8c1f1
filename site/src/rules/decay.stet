// How the level of one harmonic falls with time. Rates of decay are in nepers a second. A proof
// about floats needs a range for each, and those for frequencies and seconds are far wider than can
// occur.

// Below this, which is 70 dB under a pluck, a harmonic counts as still.
const quietest_level = 0.0003

// This takes off 30 dB in a tenth of a second.
const finger_decay = 35.0

// A level never grows, and once it's very faint it's gone. In a short step, a harmonic that isn't
// favored falls by at least 3% a millisecond, and a favored one by at most 0.5%, unless it's above
// every note on the piano.
pub spec fn has_faded(
  level: F64,
  before: F64,
  is_favored: Bool,
  frequency: F64,
  seconds: F64,
) -> Bool {
  0.0 <= level <= before
    and (level == 0.0 or level >= 0.0003)
    and if seconds <= 0.1 {
      if is_favored {
        frequency > 1500.0 or level >= before * (1.0 - 5.0 * seconds) - 0.0004
      } else {
        level <= before / (1.0 + 30.0 * seconds) + 1e-9
      }
    }
}

// `shared_loss` is the nepers that all of the string's favored harmonics lose in this step. Those
// age by only `slowed` seconds. A finger damps as fast at any speed, or a slowed harmonic would
// begin on its open string's note.
pub fn faded(
  level: F64,
  is_favored: Bool,
  frequency: F64,
  seconds: F64,
  slowed: F64,
  shared_loss: F64,
) -> F64 {
  proved require 0.0 <= level <= 1.25, 60.0 <= frequency <= 1e10, 0.0 <= slowed <= seconds <= 1e9
  proved require 0.0 <= shared_loss <= 2.6 * seconds + 1e-9

  claim has_faded(result, level, is_favored, frequency, seconds)

  if level == 0.0 { return 0.0 }
  left = if is_favored {
    rung(level, frequency, seconds, slowed, shared_loss)
  } else {
    damped(level, frequency, seconds)
  }

  if left < quietest_level { 0.0 } else { left }
}

fn rung(level: F64, frequency: F64, seconds: F64, slowed: F64, shared_loss: F64) -> F64 {
  proved require 0.0 <= level <= 1.25, 60.0 <= frequency <= 1e10, 0.0 <= slowed <= seconds <= 1e9
  proved require 0.0 <= shared_loss <= 2.6 * seconds + 1e-9

  claim 0.0 <= result <= level
  claim if seconds <= 0.1 and frequency <= 1500.0 { result >= level * (1.0 - 5.0 * seconds) - 1e-6 }

  nepers = shared_loss + air_decay(frequency) * slowed
  prove if seconds <= 0.1 and frequency <= 1500.0 { nepers <= 4.9 * seconds + 1e-8 }
  level * fade(nepers)
}

fn damped(level: F64, frequency: F64, seconds: F64) -> F64 {
  proved require 0.0 <= level <= 1.25, 60.0 <= frequency <= 1e10, 0.0 <= seconds <= 1e9

  claim 0.0 <= result <= level
  claim if seconds <= 0.1 { result <= level / (1.0 + 30.0 * seconds) + 1e-9 }

  nepers = (finger_decay + air_decay(frequency)) * seconds
  prove if seconds <= 0.1 { nepers >= 30.0 * seconds - 1e-12 }
  level * fade(nepers)
}

// A string is loudest for a moment after the pluck. `attack` is the nepers of that which it has yet
// to lose.
pub fn lost_attack(attack: F64, seconds: F64) -> F64 {
  proved require 0.0 <= attack <= 0.5, 0.0 <= seconds <= 1e9

  claim 0.0 <= result <= attack
  claim result <= 2.01 * seconds + 1e-10

  attack * (1.0 - fade(4.0 * seconds))
}

// A finger is a softer end than the nut.
pub fn lost_at_end(is_pressed: Bool, seconds: F64) -> F64 {
  proved require 0.0 <= seconds <= 1e9

  claim 0.0 <= result <= 0.56 * seconds + 1e-10

  seconds * if is_pressed { 0.55 } else { 0.35 }
}

// High harmonics fade sooner, so a note mellows as it rings.
fn air_decay(frequency: F64) -> F64 {
  frequency / 1100.0 + frequency * frequency / (1800.0 * 1800.0)
}

// The share that's left after so many nepers. It's `exp(-nepers)` by its series, which a proof can
// follow.
fn fade(nepers: F64) -> F64 {
  require 0.0 <= nepers <= 1e30

  claim 0.0 <= result <= 1.0
  claim result >= 1.0 - nepers - 1e-12
  claim result * (1.0 + nepers) <= 1.0 + 1e-12

  if nepers > 20.0 { return 0.0 }
  part = nepers / 4.0
  quarter = 1.0 + part * (1.0 + part * (0.5 + part * (1.0 / 6.0 + part / 24.0)))
  half = quarter * quarter
  1.0 / (half * half)
}
