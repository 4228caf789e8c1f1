// These tests listen to the samples themselves.
import ./fingering { Contact, Fingering }
import ./places { all_nodes, hui_node }
import ./ways { ways_to_play }

const test_rate = 16_000.0

fn pluck(string: Int, contact: Contact) -> Gesture {
  Gesture { fingering: Fingering { string, contact }, is_plucked: true }
}

fn record(edit synth: Synth, seconds: F64) -> List<F64> {
  var samples = List<F64>(), block = List.filled(128, F32(0.0))
  while F64(samples.size) < seconds * synth.sample_rate {
    synth.fill(edit block)
    for sample in block { samples.push(F64(sample)) }
  }

  samples
}

// What rings on once the first quarter of a second has passed.
fn sustain(gesture: Gesture) -> List<F64> {
  var synth = Synth(test_rate)
  synth.play(gesture)
  _ = record(edit synth, 0.25)
  record(edit synth, 0.25)
}

// The amplitude at one frequency, by a Fourier transform with a Blackman window.
fn strength(samples: [F64], frequency: F64) -> F64 {
  var real = 0.0, imaginary = 0.0
  for index, sample in samples {
    turn = tau * F64(index) / F64(samples.size)
    weighted = sample * (0.42 - 0.5 * turn.cos() + 0.08 * (2.0 * turn).cos())
    angle = tau * frequency * F64(index) / test_rate
    real += weighted * angle.cos()
    imaginary += weighted * angle.sin()
  }

  real.hypot(imaginary) / (0.21 * F64(samples.size))
}

fn peak(samples: [F64]) -> F64 { samples.map(sample => sample.abs()).max() else 0.0 }

fn is_loudest_near(samples: [F64], frequency: F64, cents: F64) -> Bool {
  // A peak that's within `cents` is nearer to `frequency` than to twice that far on either side.
  spread = (2.0 * cents / 1200.0).exp2()
  here = strength(samples, frequency)
  here > 0.005
    and here > strength(samples, frequency * spread)
    and here > strength(samples, frequency / spread)
}

test "a touch at a node sounds the multiples of its denominator, and no others" {
  node = all_nodes[each(0..21)]
  samples = sustain(pluck(5, :node(node)))
  for harmonic in 1..=16 {
    heard = strength(samples, 110.0 * F64(harmonic))
    expect if harmonic % node.denominator == 0 { heard > 0.00001 } else { heard < 0.000001 }
  }
}

test "a touch between nodes is a thud and then silence" {
  var synth = Synth(test_rate)
  synth.play(pluck(5, :between(45_000)))
  expect peak(record(edit synth, 0.25)) > 0.02
  expect peak(record(edit synth, 0.25)) == 0.0
}

test "each way that's offered sounds at the chosen note" {
  note = each(38, 48, 57, 64, 86)
  for way in ways_to_play(note, 25) {
    samples = sustain(Gesture { fingering: way, is_plucked: true })
    expect is_loudest_near(samples, 440.0 * (F64(note - 69) / 12.0).exp2(), cents: 25.0)
  }
}

test "a slide carries the note to its new pitch without another pluck" {
  var synth = Synth(test_rate)
  synth.play(pluck(5, :pressed(56_000)))
  expect is_loudest_near(record(edit synth, 0.25), 165.0, cents: 2.0)
  synth.play(Gesture { ..pluck(5, :pressed(42_000)), is_plucked: false })
  _ = record(edit synth, 0.25)
  expect is_loudest_near(record(edit synth, 0.25), 220.0, cents: 2.0)
}

test "all seven strings at once don't overload the output" {
  var synth = Synth(48_000.0)
  contact = each(Contact.open, :node(hui_node(7)), :pressed(8_400))
  for string in 1..=7 { synth.play(pluck(string, contact)) }
  expect 0.2 < peak(record(edit synth, 0.2)) < 0.8
}
