// A phrase: what was plucked and when, and what the left hand then did to each note.
import json { Json }
import ./fingering { Color, Contact, Fingering }
import ./pitch { StringNumber }
import ./vibration { Gesture }

pub const most_notes = 64
pub const longest_ms = 60_000

// Milliseconds since a phrase's first pluck.
pub type Instant = Int where 0 <= it < longest_ms

// A slide or a touch, on a note that's already ringing.
pub data Move { at: Instant, contact: Contact }

pub type PlayedNote {
  pub readonly at: Instant,
  pub readonly fingering: Fingering,
  pub readonly moves: List<Move> = [],
}
  claim every move in @moves { @at <= move.at }
  claim every index in 1..@moves.size { @moves[index - 1].at <= @moves[index].at }

pub fn PlayedNote.new(at: Instant, fingering: Fingering) -> PlayedNote {
  PlayedNote { at, fingering }
}

pub fn PlayedNote.string(self) -> StringNumber { @fingering.string }

// A note has the color that it was plucked in.
pub fn PlayedNote.color(self) -> Color { @fingering.contact.color() }

// When the left hand has finished with it.
pub fn PlayedNote.end(self) -> Instant {
  claim result == @at or any move in @moves { move.at == result }
  claim @at <= result and every move in @moves { move.at <= result }

  @moves.last()?.at else @at
}

pub type Phrase { pub readonly notes: List<PlayedNote> = [] }
  claim @notes.size <= most_notes
  claim is_playable(@notes)

pub PlayedNote is Json
pub Phrase is Json

// The notes are in order, and no slide or touch of one can land on another.
pub fn is_playable(notes: [PlayedNote]) -> Bool {
  every later in 0..notes.size {
    every earlier in 0..later {
      notes[earlier].at <= notes[later].at
        and (notes[earlier].string() != notes[later].string()
          or notes[earlier].end() <= notes[later].at)
    }
  }
}

pub fn Phrase.new() -> Phrase { Phrase {} }

// A pluck begins a note, and anything else belongs to the last note on its string, if it has one.
// The caller sees that there's room for a pluck, as `Recording.add` does for the page.
pub fn Phrase.add(edit self, gesture: Gesture, at: Instant) {
  proved require not gesture.is_plucked or @notes.size < most_notes
  require every note in @notes { note.end() <= at }

  claim if gesture.is_plucked { @notes == old @notes + [PlayedNote(at, gesture.fingering)] }

  // A slide or a touch changes nothing but the last note on its string.
  claim if not gesture.is_plucked {
    @notes.size == old @notes.size and every index, note in old @notes {
      @notes[index].at == note.at
        and @notes[index].fingering == note.fingering
        and @notes[index].moves
          == if is_last_on(gesture.fingering.string, old @notes, index) {
            note.moves + [Move { at, contact: gesture.fingering.contact }]
          } else {
            note.moves
          }
    }
  }

  if gesture.is_plucked {
    @notes.push(PlayedNote(at, gesture.fingering))
  } else if @notes.find_last_where(note => note.string() == gesture.fingering.string)
      is some(last) {
    @notes[last].moves.push(Move { at, contact: gesture.fingering.contact })
  }
}

spec fn is_last_on(string: StringNumber, notes: [PlayedNote], index: Int) -> Bool {
  require 0 <= index < notes.size

  notes[index].fingering.string == string
    and every later in index + 1..notes.size { notes[later].fingering.string != string }
}
