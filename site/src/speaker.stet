// Sends gestures to the synthesizer, which runs on the browser's audio thread.
import browser
import random
import sound
import ./rules/synth { Synth }
import ./rules/vibration { Gesture }

// Page tests put a fake in this port's place, to learn what would have been heard.
pub port Speaker {
  play(gesture: Gesture)
}

pub data WebAudio {}

pub WebAudio is Speaker {
  fn play(self, gesture: Gesture) { enqueue(gesture) }
}

pub var is_unavailable = false

// A browser allows sound only after a click or a key press, so this is made for the first note.
var context: AudioContext? = none
var waiting: List<Gesture> = []
var has_synth = false

// The first note has to wait for the synthesizer to load.
pub live is_starting = @context is not none and not @has_synth

fn enqueue(gesture: Gesture) {
  if not window.supports("AudioContext") {
    @is_unavailable = true
    return
  }

  if @context is none { @context = AudioContext(latency_hint: :interactive) }
  @waiting.push(gesture)
  wake()
}

// A phone only lets the sound start when a finger lifts, and may suspend it again at any time.
pub action wake() {
  overlap if running

  audio = @context else return
  if audio.state != :running {
    await audio.resume() catch _ {}
  }
}

task synthesize {
  run while @context is not none

  audio = @context else return
  rate = audio.sample_rate
  var (node, synth) = await sound.keep(audio, () => Synth(rate), Synth.fill) else {
    give_up(audio)
    return
  }

  @is_unavailable = false
  @has_synth = true
  connect_through_room(node, audio)
  loop {
    await until not @waiting.is_empty()
    gestures = replace(edit @waiting, [])
    await synth.run((edit it) => {
      for gesture in gestures { it.play(gesture) }
    })
  }
}

// The network may only have dropped for a moment, so the next note tries again. A context remembers
// that a script failed, so that takes a new one.
action give_up(audio: AudioContext) {
  overlap if running

  @is_unavailable = true
  @context = none
  @waiting = []
  await audio.close() catch _ {}
}

// One note is made comfortably loud, and the limiter holds back a chord.
fn connect_through_room(source: AudioNode, audio: AudioContext) {
  limiter = DynamicsCompressorNode(audio, threshold: -8, knee: 6, ratio: 16, attack: 0.002)
  direct = GainNode(audio, gain: 1.8)
  reflected = GainNode(audio, gain: 0.7)
  room = ConvolverNode(audio, buffer: room_response(audio.sample_rate))
  source.connect(direct)
  source.connect(room)
  room.connect(reflected)
  direct.connect(limiter)
  reflected.connect(limiter)
  limiter.connect(audio.destination)
}

// A quiet room answers a click with noise that fades, and that differs between the ears.
fn room_response(sample_rate: F64) -> AudioBuffer {
  length = (1.8 * sample_rate).to_int() else panic("a sample rate is finite")
  buffer = AudioBuffer(length: length, number_of_channels: 2, sample_rate: sample_rate)
  var noise = random.new(7)
  for ear in 0..2 {
    samples = List.filled_by(
      length,
      index => F32((noise.float() - 0.5) * (-3.6 * F64(index) / sample_rate).exp()),
    )
    buffer.copy_to_channel(Float32Array(samples), ear)
  }

  buffer
}
