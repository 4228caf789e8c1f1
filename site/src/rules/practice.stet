// Takes her through a phrase, and waits at each note until she has played it.
import ./fingering { Fingering }
import ./phrases { PlayedNote }
import ./pitch { Name, StringNumber, name_of }
import ./ways { can_slide, gives, place_to_slide }
import ./writing { first_name, later_names }

// A note with arrows that she has plucked. It now has this `fingering` and `name`, and has yet to
// be taken through `names_left`.
data Begun { fingering: Fingering, name: Name, names_left: List<Name> }

// `index` is the note that it waits for. `last_miss` lasts until she next gets something right, or
// the note starts over.
pub type Practice {
  notes: List<PlayedNote>,
  pub readonly index: Size,
  pub readonly misses: Int = 0,
  pub readonly last_miss: Fingering? = none,
  begun: Begun? = none,
}
  // It never waits for a muted note.
  claim @index == @notes.size or (@index < @notes.size and @notes[@index].color() != :muted)
  claim if @begun is some(begun) { @index < @notes.size and not begun.names_left.is_empty() }

pub fn Practice.new(notes: [PlayedNote]) -> Practice {
  claim result.misses == 0 and are_muted(notes, 0, result.index)

  Practice { notes, index: next_sounded(notes, 0) }
}

// Muted notes are skipped.
fn next_sounded(notes: [PlayedNote], from: Size) -> Size {
  require from <= notes.size

  for index in from..notes.size {
    if notes[index].color() != :muted { return index }
  }

  notes.size
}

spec fn are_muted(notes: [PlayedNote], from: Int, to: Int) -> Bool {
  0 <= from <= to <= notes.size
    and every index in from..to { notes[index].fingering.contact is :between(_) }
}

// It has gone past one note, and any muted ones after that.
spec fn has_passed(now: Practice, before: Practice) -> Bool {
  are_muted(before.notes, before.index + 1, now.index)
}

pub fn Practice.is_over(self) -> Bool { @index == @notes.size }

// The name that a note she has begun has to reach next.
pub fn Practice.next_name(self) -> Name? { @begun?.names_left.first() }

// The string of a note that she has begun.
pub fn Practice.begun_string(self) -> StringNumber? {
  claim (result is none) == (@next_name() is none)

  @begun?.fingering.string
}

// Goes back to the start of the note that it waits for.
pub fn Practice.start_note_over(edit self) {
  // It asks for the note as it did at first. That's no miss, and earlier notes and misses stand.
  claim @next_name() is none and @last_miss is none
  claim @is_over() or @mark() == @notes[@index].fingering
  claim @notes == old @notes and @index == old @index and @misses == old @misses

  @begun = none
  @last_miss = none
}

// What's marked on the qin: where to slide a pressed note that she has begun, or else the note as
// it's written.
pub fn Practice.mark(self) -> Fingering? {
  claim (result is none) == @is_over()
  claim if result is some(mark) {
    if @notes[@index].fingering.contact is :pressed(_)
        and @begun is some(begun)
        and @next_name() is some(:note(name))
        and can_slide(begun.fingering.string, name) {
      mark.string == begun.fingering.string
        and mark.contact is :pressed(position)
        and gives(name, mark.string, position)
    } else {
      mark == @notes[@index].fingering
    }
  }

  note = try @notes.get(@index)
  if note.color() == :pressed
      and @begun is some(begun)
      and begun.names_left[0] is :note(name)
      and place_to_slide(begun.fingering.string, name) is some(position) {
    return Fingering { string: begun.fingering.string, contact: :pressed(position) }
  }

  note.fingering
}

pub fn Practice.hear_pluck(edit self, played: Fingering) {
  require not @is_over()

  spec note = old @notes[old @index]
  spec is_right =
    name_of(played.pitch()) == first_name(note) and played.contact.color() == note.color()
  claim @notes == old @notes
  claim @misses == old @misses + if is_right { 0 } else { 1 }
  claim if is_right and later_names(note).is_empty() {
    has_passed(self, old self)
  } else {
    @index == old @index
  }

  claim if is_right and @begun is some(begun) {
    begun.fingering == played and begun.names_left == later_names(note)
  }

  wanted = @notes[@index]
  name = name_of(played.pitch())
  if name == first_name(wanted) and played.contact.color() == wanted.color() {
    return @go_on(Begun { fingering: played, name, names_left: later_names(wanted) })
  }

  @misses += 1
  @last_miss = played
  if @begun?.fingering.string == played.string { @begun = none }
}

// Takes a slide or a touch, and the name that it left its string with.
pub fn Practice.hear_move(edit self, played: Fingering, name: Name) {
  // It's never a miss, and passes only a note that she began on that string, at its last name.
  claim @notes == old @notes and @misses == old @misses
  claim if old @begun is some(begun)
      and begun.fingering.string == played.string
      and begun.names_left.size == 1
      and reaches(begun, played, name) {
    has_passed(self, old self)
  } else {
    @index == old @index
  }

  before = copy (@begun else return)
  if played.string != before.fingering.string { return }
  if reaches(before, played, name) {
    @go_on(Begun { fingering: played, name, names_left: before.names_left[1..] })
  } else if name == :muted {
    @start_note_over()
  } else {
    @begun = Begun { ..before, fingering: played, name }
  }
}

// A quick slide can pass over a name between one move of the pointer and the next.
fn reaches(before: Begun, played: Fingering, name: Name) -> Bool {
  wanted = before.names_left[0]
  if name == wanted { return true }
  (:pressed(_), :pressed(_)) = (before.fingering.contact, played.contact) else return false
  (:note(from), :note(through), :note(to)) = (before.name, wanted, name) else return false
  from < through < to or to < through < from
}

fn Practice.go_on(edit self, take begun: Begun) {
  proved require not @is_over()

  @last_miss = none
  if begun.names_left.is_empty() {
    @begun = none
    @index = next_sounded(@notes, @index + 1)
  } else {
    @begun = begun
  }
}
