// These tests listen to the samples themselves.
import ./fingering { Contact, Fingering }
import ./places { all_nodes, hui_node }
import ./ways { ways_to_play }

const test_rate = 16_000.0

fn pluck(string: Int, contact: Contact) -> Gesture {
  Gesture { fingering: Fingering { string, contact }, is_plucked: true }
}

fn record(edit synth: Synth, seconds: F64) -> List<F64> {
  var samples = List<F64>(), block = List.filled(128, F32(0.0))
  while F64(samples.size) < seconds * synth.sample_rate {
    synth.fill(edit block)
    for sample in block { samples.push(F64(sample)) }
  }

  samples
}

// What rings on once the first quarter of a second has passed.
fn sustain(gesture: Gesture) -> List<F64> {
  var synth = Synth(test_rate)
  synth.play(gesture)
  _ = record(edit synth, 0.25)
  record(edit synth, 0.25)
}

// The amplitude at one frequency, by a Fourier transform with a Blackman window.
fn strength(samples: [F64], frequency: F64) -> F64 {
  var real = 0.0, imaginary = 0.0
  for index, sample in samples {
    turn = tau * F64(index) / F64(samples.size)
    weighted = sample * (0.42 - 0.5 * turn.cos() + 0.08 * (2.0 * turn).cos())
    angle = tau * frequency * F64(index) / test_rate
    real += weighted * angle.cos()
    imaginary += weighted * angle.sin()
  }

  real.hypot(imaginary) / (0.21 * F64(samples.size))
}

fn peak(samples: [F64]) -> F64 { samples.map(sample => sample.abs()).max() else 0.0 }

fn is_loudest_near(samples: [F64], frequency: F64, cents: F64) -> Bool {
  // A peak that's within `cents` is nearer to `frequency` than to twice that far on either side.
  spread = (2.0 * cents / 1200.0).exp2()
  here = strength(samples, frequency)
  here > 0.005
    and here > strength(samples, frequency * spread)
    and here > strength(samples, frequency / spread)
}

test "a touch at a node sounds the multiples of its denominator, and no others" {
  node = all_nodes[each(0..21)]
  samples = sustain(pluck(5, :node(node)))
  for harmonic in 1..=16 {
    heard = strength(samples, 110.0 * F64(harmonic))
    expect if harmonic % node.denominator == 0 { heard > 0.00001 } else { heard < 0.000001 }
  }
}

test "a touch between nodes is a thud and then silence" {
  var synth = Synth(test_rate)
  synth.play(pluck(5, :between(45_000)))
  expect peak(record(edit synth, 0.25)) > 0.02
  expect peak(record(edit synth, 0.25)) == 0.0
}

test "each way that's offered sounds at the chosen note" {
  note = each(38, 48, 57, 64, 86)
  for way in ways_to_play(note, 25) {
    samples = sustain(Gesture { fingering: way, is_plucked: true })
    expect is_loudest_near(samples, 440.0 * (F64(note - 69) / 12.0).exp2(), cents: 25.0)
  }
}

test "a slide carries the note to its new pitch without another pluck" {
  var synth = Synth(test_rate)
  synth.play(pluck(5, :pressed(56_000)))
  expect is_loudest_near(record(edit synth, 0.25), 165.0, cents: 2.0)
  synth.play(Gesture { ..pluck(5, :pressed(42_000)), is_plucked: false })
  _ = record(edit synth, 0.25)
  expect is_loudest_near(record(edit synth, 0.25), 220.0, cents: 2.0)
}

test "all seven strings at once don't overload the output" {
  var synth = Synth(48_000.0)
  contact = each(Contact.open, :node(hui_node(7)), :pressed(8_400))
  for string in 1..=7 { synth.play(pluck(string, contact)) }
  expect 0.2 < peak(record(edit synth, 0.2)) < 0.8
}

// This note's sixth harmonic is the first that's too high. The false pitches would fall midway
// between the true ones, which are then too far off to blur into them.
test "a harmonic above half the sample rate doesn't come back as a lower pitch" {
  var synth = Synth(test_rate)
  synth.play(pluck(7, :pressed(8_855)))
  samples = record(edit synth, 0.1)
  fundamental = 110.0 * 4.0 / 3.0 * 84_000.0 / 8_855.0
  expect strength(samples, 5.0 * fundamental) > 0.0001
  for harmonic in 6..=9 {
    expect strength(samples, test_rate - F64(harmonic) * fundamental) < 0.000001
  }
}

// One note, a sample at a time, with `sin`. It takes from the code the harmonics' levels, the
// body's tone and the phases at the start.
fn plain_samples(gesture: Gesture, rate: F64, blocks: Int) -> List<F64> {
  var vibration = Vibration(gesture.fingering.string)
  vibration.play(gesture)
  phases = Voice(gesture.fingering.string).waves.map(wave => wave.phase)
  var sums = List.filled(blocks * 128, 0.0), amplitudes = List.filled(harmonic_count, 0.0)
  for block in 0..blocks {
    for index, edit amplitude in amplitudes {
      frequency = vibration.fundamental() * F64(index + 1)
      if 2.0 * frequency >= rate { continue }
      next = vibration.level(index + 1) * body_gain(frequency)
      for step in 0..128 {
        time = F64(block * 128 + step) / rate
        gain = amplitude + (next - amplitude) * F64(step + 1) / 128.0
        sums[block * 128 + step] += gain * (phases[index] + tau * frequency * time).sin()
      }

      amplitude = next
    }

    vibration.advance(128.0 / rate)
  }

  sums.map(sum => (0.05 * sum).tanh())
}

test "a note is the sum of its harmonics under half the sample rate" (fingering: Fingering) {
  gesture = Gesture { fingering, is_plucked: true }
  for rate in [8_000.0, 44_100.0, 48_000.0] {
    var synth = Synth(rate)
    synth.play(gesture)
    samples = record(edit synth, 500.0 / rate)
    for index, sample in plain_samples(gesture, rate, blocks: 4) {
      expect samples[index].is_near(sample, 1e-7)
    }
  }
}
