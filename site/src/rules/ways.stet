// The different ways to play one note.
import ./fingering { Fingering, marked_harmonic, open_string }
import ./pitch {
  Note, StringNumber, cent, harmonic_interval, nearest_note, open_pitch, ratio_of, semitone,
  string_count,
}
import ./places { Hui, Node, Position, hui_count, hui_node, string_length }

// How many cents a fingering may be from a note. At 50, one pitch could count as two notes.
pub type Tolerance = Int where 1 <= it <= 49

// The left hand works from a little short of the first dot to the nut. Nearer the bridge than this
// is where the right hand plucks.
pub const left_hand_limit = 8_400

// Open strings come first, then marked harmonics, and then pressed notes.
pub fn ways_to_play(note: Note, tolerance: Tolerance) -> List<Fingering> {
  // An open string or a marked harmonic is offered if it's within the tolerance, and only then.
  claim every string: StringNumber {
    result.has(open_string(string)) == is_within(open_pitch(string), note, tolerance)
  }

  claim every string: StringNumber {
    every hui: Hui {
      result.has(marked_harmonic(string, hui)) == is_within(hui_pitch(string, hui), note, tolerance)
    }
  }

  // No other touch is offered, even where it would ring at the right pitch.
  claim every way in result {
    if way.contact is :node(node) { has_dot(node) }
  }

  // Each string that can be pressed for the note is offered, at one place, which is in tune.
  claim every string: StringNumber {
    result.count(way => is_press_on(way, string)) == if can_press(string, note) { 1 } else { 0 }
  }

  claim every way in result {
    if way.contact is :pressed(position) { is_place_for(note, way.string, position) }
  }

  // A learner is never sent to a place where the note would be muted.
  claim every way in result { way.contact is not :between(_) }

  claim has_no_repeats(result)

  open_ways(note, tolerance) + harmonic_ways(note, tolerance) + pressed_ways(note)
}

spec fn is_within(pitch: Int, note: Note, cents: Int) -> Bool {
  note * 100_000 - cents * 1000 <= pitch <= note * 100_000 + cents * 1000
}

spec fn hui_pitch(string: StringNumber, hui: Hui) -> Int {
  open_pitch(string) + harmonic_interval(hui_node(hui).denominator)
}

// The dots are at the halves, thirds, quarters, fifths and sixths, and the two outer eighths.
spec fn has_dot(node: Node) -> Bool {
  node.denominator <= 6 or (node.denominator == 8 and node.numerator is 1 | 7)
}

// So the claims about every hui are about every place that has a dot.
pub proof fn every_dot_is_numbered(node: Node) {
  claim has_dot(node) == any hui: Hui { hui_node(hui) == node }
}

spec fn is_press_on(way: Fingering, string: StringNumber) -> Bool {
  way.string == string and way.contact is :pressed(_)
}

// A string plays from a semitone above its own note up to the last one that leaves a tenth of it.
spec fn can_press(string: StringNumber, note: Note) -> Bool {
  1 <= note - [36, 38, 41, 43, 45, 48, 50][string - 1] <= 39
}

// A slide can also come down to the string's own note.
pub spec fn can_slide(string: StringNumber, note: Int) -> Bool {
  0 <= note - [36, 38, 41, 43, 45, 48, 50][string - 1] <= 39
}

// Whether the left hand can press there, short of the nut, and it's then in tune.
spec fn is_place_for(note: Note, string: StringNumber, position: Position) -> Bool {
  position < string_length and gives(note, string, position)
}

// Whether the left hand can reach there, and the frequency is then within one part in 10,000 of the
// note's, which is under a fifth of a cent. This shares no table with the code.
pub spec fn gives(note: Int, string: StringNumber, position: Position) -> Bool {
  require 36 <= note <= 89

  // Both frequencies are in units of 55 Hz / 81,000,000.
  open = [48, 54, 64, 72, 81, 96, 108][string - 1] * 2_000_000
  wanted = 81 * semitone_ratio((note - 33) % 12) * [1, 2, 4, 8, 16][(note - 33) / 12]
  string_length <= position * 10
    and (open * string_length - wanted * position).abs() * 10_000 <= wanted * position
}

// The powers of the twelfth root of 2, in millionths.
spec fn semitone_ratio(semitones: Int) -> Int {
  require 0 <= semitones < 12

  [
    1_000_000, 1_059_463, 1_122_462, 1_189_207, 1_259_921, 1_334_840, 1_414_214, 1_498_307,
    1_587_401, 1_681_793, 1_781_797, 1_887_749,
  ][semitones]
}

spec fn has_no_repeats(ways: [Fingering]) -> Bool {
  every later in 0..ways.size {
    every earlier in 0..later { ways[earlier] != ways[later] }
  }
}

pub fn is_in_tune(fingering: Fingering, note: Note, tolerance: Tolerance) -> Bool {
  fingering.pitch() is some(pitch) and (pitch - note * semitone).abs() <= tolerance * cent
}

fn open_ways(note: Note, tolerance: Tolerance) -> List<Fingering> {
  claim has_no_repeats(result)
  claim every way in result { way.contact is :open and is_in_tune(way, note, tolerance) }
  claim every string: StringNumber {
    if is_in_tune(open_string(string), note, tolerance) { result.has(open_string(string)) }
  }

  var ways = List<Fingering>()
  for string in 1..=string_count {
    way = open_string(string)
    if is_in_tune(way, note, tolerance) { ways.push(way) }
  }

  ways
}

fn harmonic_ways(note: Note, tolerance: Tolerance) -> List<Fingering> {
  claim has_no_repeats(result)
  claim every way in result {
    way.contact is :node(node) and has_dot(node) and is_in_tune(way, note, tolerance)
  }

  claim every string: StringNumber { has_harmonics(result, string, hui_count, note, tolerance) }

  var ways = List<Fingering>()
  for string in 1..=string_count {
    for hui in 1..=hui_count {
      invariant every done in 1..string { has_harmonics(ways, done, hui_count, note, tolerance) }
      invariant has_harmonics(ways, string, hui - 1, note, tolerance)
      invariant has_no_repeats(ways)
      invariant every way in ways { comes_before(way, string, hui) }

      way = marked_harmonic(string, hui)
      if is_in_tune(way, note, tolerance) { ways.push(way) }
    }
  }

  ways
}

spec fn comes_before(way: Fingering, string: StringNumber, hui: Int) -> Bool {
  way.string < string
    or (way.string == string
      and every later: Hui { later < hui or way != marked_harmonic(string, later) })
}

// Whether `ways` has each of a string's harmonics that's in tune, as far as the dot `last`.
spec fn has_harmonics(
  ways: [Fingering],
  string: StringNumber,
  last: Int,
  note: Note,
  tolerance: Tolerance,
) -> Bool {
  every hui: Hui {
    if hui <= last and is_in_tune(marked_harmonic(string, hui), note, tolerance) {
      ways.has(marked_harmonic(string, hui))
    }
  }
}

// The qin has no frets, so a pressed note can be exactly in tune, whatever the tolerance.
fn pressed_ways(note: Note) -> List<Fingering> {
  claim has_no_repeats(result)
  claim every way in result {
    way.contact is :pressed(position) and is_place_for(note, way.string, position)
  }

  claim every string: StringNumber {
    result.count(way => is_press_on(way, string)) == if can_press(string, note) { 1 } else { 0 }
  }

  var ways = List<Fingering>()
  for string in 1..=string_count {
    invariant every other: StringNumber {
      ways.count(way => is_press_on(way, other))
        == if other < string and can_press(other, note) { 1 } else { 0 }
    }

    if place_to_press(string, note) is some(position) {
      ways.push(Fingering { string, contact: :pressed(position) })
    }
  }

  ways
}

// It's none if the note is the string's own or lower, or is too high for the left hand.
pub fn place_to_press(string: StringNumber, note: Note) -> Position? {
  claim (result is not none) == can_press(string, note)
  claim if result is some(position) { is_place_for(note, string, position) }

  if note == own_note(string) { none } else { place_to_slide(string, note) }
}

fn own_note(string: StringNumber) -> Int { nearest_note(open_pitch(string)) }

// The left hand can raise a string by this many semitones, and keep it in tune.
const widest_press = 39

// Where a pressing finger gives a note in tune, by its MIDI number. A slide can go above the
// piano's notes, and down to the string's own, which is at the nut or just short of it.
pub fn place_to_slide(string: StringNumber, note: Int) -> Position? {
  claim (result is not none) == can_slide(string, note)
  claim if result is some(position) { gives(note, string, position) }

  if note < own_note(string) { return none }
  places_to_press[string - 1].get(note - own_note(string))
}

// The build works these out, since a proof can read a constant but can't follow a power of 2.
const places_to_press: List<List<Position>> = List.filled_by(
  string_count,
  index => List.filled_by(widest_press + 1, step => measure_place(index + 1, step)),
)

fn measure_place(string: StringNumber, semitones: Int) -> Position {
  interval = (own_note(string) + semitones) * semitone - open_pitch(string)
  length = (F64(string_length) / ratio_of(interval)).round()
  length.to_int(low: left_hand_limit) else panic("the left hand can reach it")
}
