// One string's motion, as the level of each of its harmonics. Both the sound and the picture are
// made from this.
import math { pi }
import ./decay { faded, has_faded, lost_at_end, lost_attack }
import ./fingering { Contact, Fingering, stopped_pitch }
import ./pitch { StringNumber, hertz, interval_of, open_pitch, string_count }
import ./places { Node, Position, finest_division, string_length }
import ./speed { Speed }

pub const harmonic_count = 40

pub type Harmonic = Int where 1 <= it <= harmonic_count

// The left hand takes up a fingering, and the right hand may pluck that string at the same time.
// The string then rings at `speed` until its next gesture.
pub data Gesture { fingering: Fingering, is_plucked: Bool, speed: Speed = :full }

// A harmonic that a finger has caught goes on dying away after the finger lifts. So the briefest
// tap gives as clean a note as a long touch. `attack` is what's left of the pluck's first loudness.
pub type Vibration {
  pub readonly string: StringNumber,
  pub readonly length: Position = string_length,
  pub readonly speed: Speed = :full,
  levels: [F64; harmonic_count] = [0.0; harmonic_count],
  is_damped: [Bool; harmonic_count] = [false; harmonic_count],
  attack: F64 = 0.0,
  lowest: Harmonic? = 1,
}
  claim every level in @levels { 0.0 <= level <= 1.25 }
  claim 0.0 <= @attack <= 0.5

pub fn Vibration.new(string: StringNumber) -> Vibration { Vibration { string } }

pub fn Vibration.level(self, harmonic: Harmonic) -> F64 { @levels[harmonic - 1] }

// Whether a harmonic is free to ring on.
pub fn Vibration.favors(self, harmonic: Harmonic) -> Bool { not @is_damped[harmonic - 1] }

pub fn Vibration.is_moving(self) -> Bool { @levels.any(level => level > 0.0) }

// The lowest harmonic that the last gesture left ringing is the pitch that one hears, and is still
// the note's name once it has faded. A muted string has none.
pub fn Vibration.lowest_harmonic(self) -> Harmonic? { @lowest }

pub fn Vibration.pitch(self) -> Int? {
  stopped_pitch(@string, @length) + interval_of(F64(try @lowest_harmonic()))
}

// The frequency of the first harmonic.
pub fn Vibration.fundamental(self) -> F64 {
  claim 60.0 <= result <= 1e8

  open_frequencies[@string - 1] * F64(string_length) / F64(@length)
}

const open_frequencies: List<F64> =
  List.filled_by(string_count, index => hertz(open_pitch(index + 1)))

pub fn Vibration.play(edit self, gesture: Gesture) {
  // A touch at a node leaves the multiples of its denominator, out of all the harmonics if the
  // string is plucked, and otherwise out of those that were still ringing.
  claim if gesture.fingering.contact is :node(node)
      and (gesture.is_plucked or old @length == string_length) {
    every harmonic: Harmonic {
      @favors(harmonic)
        == (harmonic % node.denominator == 0
          and (gesture.is_plucked or (old self).favors(harmonic)))
    }
  }

  claim if gesture.fingering.contact is :between(_) {
    every harmonic: Harmonic { not @favors(harmonic) }
  }

  // An open or a pressed string is plucked with nothing damped.
  claim if gesture.is_plucked and gesture.fingering.contact is :open | :pressed(_) {
    every harmonic: Harmonic { @favors(harmonic) }
  }

  // A press shortens the string to the finger, and any other pluck has the whole of it.
  claim @length == match gesture.fingering.contact {
    :pressed(position) => position
    else => if gesture.is_plucked { string_length } else { old @length }
  }

  // A slide damps nothing.
  claim if gesture.fingering.contact is :pressed(_)
      and (every harmonic: Harmonic { (old self).favors(harmonic) }) {
    every harmonic: Harmonic { @favors(harmonic) }
  }

  // A pluck gives each harmonic a level, and a full one to the harmonic that's heard as the note.
  claim if gesture.is_plucked {
    (every harmonic: Harmonic { @level(harmonic) >= 0.001 })
      and (keynote(gesture.fingering.contact) is not some(note) or @level(note) >= 0.99)
  }

  // A finger by itself adds no sound, and frees no harmonic.
  claim if not gesture.is_plucked {
    every harmonic: Harmonic {
      @level(harmonic) == (old self).level(harmonic)
        and ((old self).favors(harmonic) or not @favors(harmonic))
    }
  }

  // The harmonic that's named as the note is the lowest that can be heard, if any can.
  claim match @lowest_harmonic() {
    some(lowest) => rings(self, lowest)
      and every harmonic: Harmonic { harmonic >= lowest or not rings(self, harmonic) }
    none => every harmonic: Harmonic { not rings(self, harmonic) }
  }

  // Nothing is left of an earlier gesture's speed.
  claim @speed == gesture.speed

  @speed = gesture.speed
  if gesture.is_plucked {
    @pluck(gesture.fingering.contact)
  } else {
    @place_finger(gesture.fingering.contact)
  }
}

spec fn rings(vibration: Vibration, harmonic: Harmonic) -> Bool {
  vibration.favors(harmonic) and vibration.level(harmonic) > 0.0
}

spec fn keynote(contact: Contact) -> Harmonic? {
  match contact {
    :open | :pressed(_) => 1
    :node(node) => node.denominator
    :between(_) => none
  }
}

fn Vibration.pluck(edit self, contact: Contact) {
  claim every harmonic: Harmonic {
    @favors(harmonic) == match contact {
      :node(node) => harmonic % node.denominator == 0
      :between(_) => false
      :open | :pressed(_) => true
    }
  }

  claim @length == if contact is :pressed(position) { position } else { string_length }

  @length = string_length
  @is_damped = [false; harmonic_count]
  @levels = plucked_levels(contact)
  @attack = 0.5
  @place_finger(contact)
}

fn Vibration.place_finger(edit self, contact: Contact) {
  // A finger can only take vibrations away.
  claim every harmonic: Harmonic {
    if @favors(harmonic) { (old self).favors(harmonic) }
  }

  match contact {
    :open => {}
    :node(node) if @length == string_length => {
      for index in 0..harmonic_count {
        if not node.spares(u8(index + 1)) { @is_damped[index] = true }
      }
    }
    // A pressed note doesn't outlast its finger's move to a light touch.
    :node(_) | :between(_) => @mute()
    :pressed(position) => {
      // Nor does a harmonic outlast a press, which pins the string where it was swinging.
      if @is_damped.has(true) { @mute() }
      @length = position
    }
  }

  @lowest = @lowest_ringing()
}

// High harmonics fade first, so a late touch may favor only ones that have already gone.
fn Vibration.lowest_ringing(self) -> Harmonic? {
  for harmonic in 1..=harmonic_count {
    if @favors(harmonic) and @level(harmonic) > 0.0 { return harmonic }
  }

  none
}

fn Vibration.mute(edit self) { @is_damped = [true; harmonic_count] }

pub fn Vibration.advance(edit self, seconds: F64) {
  require 0.0 <= seconds <= 1e9

  claim @string == old @string and @length == old @length
  claim every harmonic: Harmonic { @favors(harmonic) == (old self).favors(harmonic) }
  claim every harmonic: Harmonic {
    has_faded(
      @level(harmonic),
      (old self).level(harmonic),
      @favors(harmonic),
      @fundamental() * F64(harmonic),
      seconds,
    )
  }

  slowed = @speed.slow(seconds)
  fundamental = @fundamental()
  attack_loss = lost_attack(@attack, slowed)
  shared_loss = attack_loss + lost_at_end(@length < string_length, slowed)
  spec before = @levels
  for index in 0..harmonic_count {
    invariant every done in 0..index {
      has_faded(
        @levels[done],
        before[done],
        not @is_damped[done],
        fundamental * F64(done + 1),
        seconds,
      )
    }

    frequency = fundamental * F64(index + 1)
    @levels[index] =
      faded(@levels[index], not @is_damped[index], frequency, seconds, slowed, shared_loss)
  }

  @attack -= attack_loss
}

// The right hand plucks this fraction of the way from the bridge.
const plucking_point = 0.068

// The build works out each pluck, since a proof can read a constant but can't follow a sine.
const open_pluck = measure_pluck(:open)
const muted_pluck = measure_pluck(:between(1))

const touched_plucks: List<[F64; harmonic_count]> = List.filled_by(
  finest_division - 1,
  index => measure_pluck(:node(Node { numerator: 1, denominator: index + 2 })),
)

fn plucked_levels(contact: Contact) -> [F64; harmonic_count] {
  claim every level in result { 0.001 <= level <= 1.25 }
  claim keynote(contact) is not some(note) or result[note - 1] >= 0.99

  match contact {
    :open | :pressed(_) => open_pluck
    :node(node) => touched_plucks[node.denominator - 2]
    :between(_) => muted_pluck
  }
}

fn measure_pluck(contact: Contact) -> [F64; harmonic_count] {
  var levels = [0.0; harmonic_count]
  for index in 0..harmonic_count { levels[index] = plucked_level(index + 1, contact) }
  levels
}

fn plucked_level(harmonic: Harmonic, contact: Contact) -> F64 {
  match contact {
    :open | :pressed(_) => open_level(harmonic)
    // A player plucks a harmonic harder. The finger's width softens its overtones, and that's what
    // makes it sound like a bell.
    :node(node) if node.spares(u8(harmonic)) => {
      overtone = F64(harmonic) / F64(node.denominator)
      1.2 * open_level(harmonic) / open_level(node.denominator) / overtone
    }
    :node(_) | :between(_) => 0.6 * open_level(harmonic)
  }
}

// The first harmonic of an open string starts at 1.
fn open_level(harmonic: Harmonic) -> F64 {
  swing_at_pluck(harmonic) / swing_at_pluck(1) / F64(harmonic).pow(1.3)
}

// A pluck stirs a harmonic least where it has a node. A fingertip isn't a point, so it stirs each
// one a little.
fn swing_at_pluck(harmonic: Harmonic) -> F64 {
  (pi * F64(harmonic) * plucking_point).sin().hypot(0.2)
}
