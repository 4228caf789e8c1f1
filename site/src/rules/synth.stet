// Turns the seven strings' vibrations into samples, with one sine wave for each harmonic.
import math { tau }
import random
import ./pitch { string_count }
import ./vibration { Gesture, Harmonic, Vibration, harmonic_count }

pub type Synth { voices: List<Voice>, sample_rate: F64, mix: List<F64> = [] }

pub fn Synth.new(sample_rate: F64) -> Synth {
  Synth { voices: List.filled_by(string_count, index => Voice(index + 1)), sample_rate }
}

pub fn Synth.play(edit self, gesture: Gesture) {
  @voices[gesture.fingering.string - 1].play(gesture)
}

// This leaves room for all seven strings at once.
const volume = 0.05

pub fn Synth.fill(edit self, edit block: [F32]) {
  if @mix.size != block.size { @mix = List.filled(block.size, 0.0) }
  @mix.fill(0.0)
  for edit voice in @voices { voice.add_to(edit @mix, @sample_rate) }
  for index, sample in @mix { block[index] = F32((sample * volume).tanh()) }
}

// The wave of one harmonic, as it stood at the end of the last block.
data Wave { phase: F64, amplitude: F64 = 0.0 }

type Voice { vibration: Vibration, waves: List<Wave>, fundamental: F64 }

fn Voice.new(string: Int) -> Voice {
  // Waves that all began in step would add up to a harsh, tall spike.
  var phases = random.new(u64(string))
  vibration = Vibration(string)
  waves = List.filled_by(harmonic_count, _ => Wave { phase: phases.float() * tau })
  Voice { fundamental: vibration.fundamental(), vibration, waves }
}

fn Voice.play(edit self, gesture: Gesture) {
  @vibration.play(gesture)
  if gesture.is_plucked { @fundamental = @vibration.fundamental() }
}

// The pointer moves in jumps, so a slide's pitch follows it with this much lag, in seconds. A
// slowed slide has longer between its jumps, and lags more to match.
const glide_time = 0.025

fn Voice.add_to(edit self, edit mix: [F64], sample_rate: F64) {
  seconds = F64(mix.size) / sample_rate
  glide = 1.0 - (-@vibration.speed.slow(seconds) / glide_time).exp()
  @fundamental += (@vibration.fundamental() - @fundamental) * glide
  for index, edit wave in @waves {
    frequency = @fundamental * F64(index + 1)
    is_audible = frequency < sample_rate / 2.0
    amplitude = if is_audible { @vibration.level(index + 1) * body_gain(frequency) } else { 0.0 }
    wave.add_to(edit mix, frequency, sample_rate, amplitude)
  }

  @vibration.advance(seconds)
}

// The amplitude moves to its new value over the block, since a jump would click.
fn Wave.add_to(edit self, edit mix: [F64], frequency: F64, sample_rate: F64, amplitude: F64) {
  // A wave above half the sample rate would be heard as a lower one, out of tune.
  proved require amplitude == 0.0 or frequency < sample_rate / 2.0

  if amplitude == 0.0 and @amplitude == 0.0 { return }
  step = tau * frequency / sample_rate

  // Each sample of a sine follows from the two before it, which is far cheaper than calling `sin`.
  factor = 2.0 * step.cos()
  ramp = (amplitude - @amplitude) / F64(mix.size)
  var previous = (@phase - step).sin(), current = @phase.sin(), gain = @amplitude
  for edit sample in mix {
    gain += ramp
    sample += gain * current
    (previous, current) = (current, factor * current - previous)
  }

  @phase = (@phase + step * F64(mix.size)).floor_mod(tau)
  @amplitude = amplitude
}

// The wooden body favors a few bands of the middle range, and passes little that's very high.
fn body_gain(frequency: F64) -> F64 {
  resonance =
    0.5 * band(frequency, 190.0) + 0.35 * band(frequency, 430.0) + 0.3 * band(frequency, 980.0)
  (1.0 + resonance) / (1.0 + (frequency / 2600.0).powi(2))
}

fn band(frequency: F64, middle: F64) -> F64 {
  1.0 / (1.0 + (4.0 * (frequency / middle - middle / frequency)).powi(2))
}
