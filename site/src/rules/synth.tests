// These tests listen to the samples themselves.
import ./fingering { Contact, Fingering }
import ./places { all_nodes, hui_node }
import ./ways { ways_to_play }
import ./speed { Speed }

const test_rate = 16_000.0

fn pluck(string: Int, contact: Contact) -> Gesture {
  Gesture { fingering: Fingering { string, contact }, is_plucked: true }
}

fn record(edit synth: Synth, seconds: F64) -> List<F64> {
  var samples = List<F64>(), block = List.filled(128, F32(0.0))
  while F64(samples.size) < seconds * synth.sample_rate {
    synth.fill(edit block)
    for sample in block { samples.push(F64(sample)) }
  }

  samples
}

// What rings on once the first quarter of a second has passed.
fn sustain(gesture: Gesture) -> List<F64> {
  var synth = Synth(test_rate)
  synth.play(gesture)
  _ = record(edit synth, 0.25)
  record(edit synth, 0.25)
}

// The amplitude at one frequency, by a Fourier transform with a Blackman window.
fn strength(samples: [F64], frequency: F64) -> F64 {
  var real = 0.0, imaginary = 0.0
  for index, sample in samples {
    turn = tau * F64(index) / F64(samples.size)
    weighted = sample * (0.42 - 0.5 * turn.cos() + 0.08 * (2.0 * turn).cos())
    angle = tau * frequency * F64(index) / test_rate
    real += weighted * angle.cos()
    imaginary += weighted * angle.sin()
  }

  real.hypot(imaginary) / (0.21 * F64(samples.size))
}

fn peak(samples: [F64]) -> F64 { samples.map(sample => sample.abs()).max() else 0.0 }

fn is_loudest_near(samples: [F64], frequency: F64, cents: F64) -> Bool {
  // A peak that's within `cents` is nearer to `frequency` than to twice that far on either side.
  spread = (2.0 * cents / 1200.0).exp2()
  here = strength(samples, frequency)
  here > 0.005
    and here > strength(samples, frequency * spread)
    and here > strength(samples, frequency / spread)
}

test "a touch at a node sounds the multiples of its denominator, and no others" {
  node = all_nodes[each(0..21)]
  samples = sustain(pluck(5, :node(node)))
  for harmonic in 1..=16 {
    heard = strength(samples, 110.0 * F64(harmonic))
    expect if harmonic % node.denominator == 0 { heard > 0.00001 } else { heard < 0.000001 }
  }
}

test "a touch between nodes is a thud and then silence" {
  var synth = Synth(test_rate)
  synth.play(pluck(5, :between(45_000)))
  expect peak(record(edit synth, 0.25)) > 0.02
  expect peak(record(edit synth, 0.25)) == 0.0
}

test "each way that's offered sounds at the chosen note" {
  note = each(38, 48, 57, 64, 86)
  for way in ways_to_play(note, 25) {
    samples = sustain(Gesture { fingering: way, is_plucked: true })
    expect is_loudest_near(samples, 440.0 * (F64(note - 69) / 12.0).exp2(), cents: 25.0)
  }
}

test "a slide carries the note to its new pitch without another pluck" {
  var synth = Synth(test_rate)
  synth.play(pluck(5, :pressed(56_000)))
  expect is_loudest_near(record(edit synth, 0.25), 165.0, cents: 2.0)
  synth.play(Gesture { ..pluck(5, :pressed(42_000)), is_plucked: false })
  _ = record(edit synth, 0.25)
  expect is_loudest_near(record(edit synth, 0.25), 220.0, cents: 2.0)
}

test "all seven strings at once don't overload the output" {
  var synth = Synth(48_000.0)
  contact = each(Contact.open, :node(hui_node(7)), :pressed(8_400))
  for string in 1..=7 { synth.play(pluck(string, contact)) }
  expect 0.2 < peak(record(edit synth, 0.2)) < 0.8
}

// This note's sixth harmonic is the first that's too high. The false pitches would fall midway
// between the true ones, which are then too far off to blur into them.
test "a harmonic above half the sample rate doesn't come back as a lower pitch" {
  var synth = Synth(test_rate)
  synth.play(pluck(7, :pressed(8_855)))
  samples = record(edit synth, 0.1)
  fundamental = 110.0 * 4.0 / 3.0 * 84_000.0 / 8_855.0
  expect strength(samples, 5.0 * fundamental) > 0.0001
  for harmonic in 6..=9 {
    expect strength(samples, test_rate - F64(harmonic) * fundamental) < 0.000001
  }
}

const block_size = 128

// One string's part in `gestures`, which come a block apart, worked out a sample at a time with
// `sin`. It takes from the code the harmonics' levels, the body's tone and the first phases.
fn plain_samples(string: Int, gestures: [Gesture], rate: F64, blocks: Int) -> List<F64> {
  var vibration = Vibration(string), waves = Voice(string).waves
  var samples = List.filled(blocks * block_size, 0.0), fundamental = vibration.fundamental()
  var lag = 0.025
  seconds = F64(block_size) / rate
  for block in 0..blocks {
    if gestures.get(block) is some(gesture) and gesture.fingering.string == string {
      vibration.play(gesture)
      lag = match gesture.speed {
        :full => 0.025
        :half => 0.05
        :quarter => 0.1
      }

      if gesture.is_plucked { fundamental = vibration.fundamental() }
    }

    // A slide's pitch follows 25 ms behind the finger, at full speed.
    target = vibration.fundamental()
    fundamental = target + (fundamental - target) * (-seconds / lag).exp()
    for index, edit wave in waves {
      frequency = fundamental * F64(index + 1)
      level = if 2.0 * frequency < rate { vibration.level(index + 1) } else { 0.0 }
      (from, to) = (copy wave.amplitude, level * body_gain(frequency))
      if from == 0.0 and to == 0.0 { continue }
      for step in 0..block_size {
        gain = from + (to - from) * F64(step + 1) / F64(block_size)
        samples[block * block_size + step] += gain * wave.phase.sin()
        wave.phase += tau * frequency / rate
      }

      wave.amplitude = to
    }

    vibration.advance(seconds)
  }

  samples
}

fn expect_plain_sound(gestures: [Gesture], rate: F64) {
  blocks = gestures.size + 3
  parts = List.filled_by(7, index => plain_samples(index + 1, gestures, rate, blocks))
  var synth = Synth(rate), samples = List.filled(block_size, F32(0.0))
  for block in 0..blocks {
    if gestures.get(block) is some(gesture) { synth.play(gesture) }
    synth.fill(edit samples)
    for step, sample in samples {
      sum = parts.sum(part => part[block * block_size + step])
      expect F64(sample).is_near((0.05 * sum).tanh(), 1e-7)
    }
  }
}

test "a note is the sum of its harmonics under half the sample rate" (fingering: Fingering) {
  for rate in [8_000.0, 44_100.0, 48_000.0] {
    expect_plain_sound([Gesture { fingering, is_plucked: true }], rate)
  }
}

type Phrase = List<Gesture> where it.size <= 8

test "each gesture changes the sound of its own string, and of no other" (phrase: Phrase) {
  expect_plain_sound([pluck(1, :open), pluck(2, :pressed(56_000))] + phrase, test_rate)
}

test "a touch divides or mutes a string that's ringing, and its neighbor rings on" {
  (contact, is_divided) = each((Contact.node(hui_node(5)), true), (Contact.between(45_000), false))
  var synth = Synth(test_rate)
  for string in [4, 5] { synth.play(pluck(string, :open)) }
  _ = record(edit synth, 0.1)
  synth.play(Gesture { ..pluck(5, contact), is_plucked: false })
  _ = record(edit synth, 0.25)
  samples = record(edit synth, 0.5)
  expect strength(samples, 110.0) < 0.0001 and strength(samples, 220.0) < 0.0001
  expect (strength(samples, 330.0) > 0.001) == is_divided
  expect strength(samples, 110.0 * 8.0 / 9.0) > 0.01
}

test "a slowed touch damps as fast as any, and leaves the same pitch" {
  harmonic = sustain(Gesture { ..pluck(5, :node(hui_node(7))), speed: :quarter })
  expect strength(harmonic, 110.0) < 0.000001 and is_loudest_near(harmonic, 220.0, cents: 2.0)
  expect peak(sustain(Gesture { ..pluck(5, :between(45_000)), speed: :quarter })) == 0.0
}

fn pluck_after_one_at(speed: Speed) -> List<F64> {
  var synth = Synth(test_rate)
  synth.play(Gesture { ..pluck(5, :pressed(56_000)), speed })
  synth.play(pluck(5, :open))
  record(edit synth, 0.5)
}

test "her note sounds the same after a slowed one on its string" {
  expect pluck_after_one_at(:quarter) == pluck_after_one_at(:full)
}
