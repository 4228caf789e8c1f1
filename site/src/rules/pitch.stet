// Pitches and their names, and the tuning of the seven strings.
import ./places { Division }

// A pitch is a whole number of thousandths of a cent above MIDI's note 0, so comparing one with a
// tolerance is exact.
pub const cent = 1000
pub const semitone = 100 * cent
pub const octave = 12 * semitone

// A note of the equal-tempered scale, by its MIDI number. These run from C2, the lowest string, to
// D6, the highest marked harmonic.
pub const lowest_note = 36
pub const highest_note = 86

pub type Note = Int where lowest_note <= it <= highest_note

pub const string_count = 7

// The first string is the thickest, and lies next to the dots.
pub type StringNumber = Int where 1 <= it <= string_count

// The standard tuning is C D F G A C D. It's made of pure fifths, counted here from A at 110 Hz.
pub table open_pitch(string: StringNumber) -> Int {
  1 => 3_594_135
  2 => 3_798_045
  3 => 4_092_180
  4 => 4_296_090
  5 => 4_500_000
  6 => 4_794_135
  7 => 4_998_045
}

// How far a harmonic lies above its open string.
pub table harmonic_interval(harmonic: Division) -> Int {
  1 => 0
  2 => 1_200_000
  3 => 1_901_955
  4 => 2_400_000
  5 => 2_786_314
  6 => 3_101_955
  7 => 3_368_826
  8 => 3_600_000
}

// The interval between two frequencies that are in this ratio.
pub fn interval_of(ratio: F64) -> Int {
  (ratio.log2() * F64(octave)).round().to_int() else panic("a ratio is positive")
}

pub fn ratio_of(interval: Int) -> F64 { (F64(interval) / F64(octave)).exp2() }

pub fn hertz(pitch: Int) -> F64 { 440.0 * ratio_of(pitch - 69 * semitone) }

pub fn nearest_note(pitch: Int) -> Int { (pitch + semitone / 2) / semitone }

// It's none for a pitch that's above the highest note.
pub fn note_of(pitch: Int) -> Note? { Note.of(nearest_note(pitch)) }

const letters: List<Text> = ["C", "C♯", "D", "E♭", "E", "F", "F♯", "G", "A♭", "A", "B♭", "B"]

pub fn note_name(note: Int) -> Text { "{letters[note % 12]}{note / 12 - 1}" }

// What a sound is called, by the MIDI number that's nearest. A press can go above the piano's
// notes.
pub type Name = note(Int) | muted

pub fn name_of(pitch: Int?) -> Name {
  if pitch is some(heard) { :note(nearest_note(heard)) } else { :muted }
}

pub fn Name.label(self) -> Text {
  if self is :note(number) { note_name(number) } else { "×" }
}

pub fn pitch_name(pitch: Int?) -> Text { name_of(pitch).label() }

// Says how far a pitch is from the note that it's named for, as in "6 cents flat".
pub fn tuning_label(pitch: Int) -> Text {
  error = pitch - nearest_note(pitch) * semitone
  cents = (error.abs() + cent / 2) / cent
  if cents == 0 { return "in tune" }
  "{cents.with_noun("cent", "cents")} {if error < 0 { "flat" } else { "sharp" }}"
}
