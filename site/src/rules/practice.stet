// Takes her through a phrase, and waits at each note until she has played it.
import ./fingering { Fingering }
import ./phrases { PlayedNote }
import ./writing { Name, first_name, later_names, name_of }

// A note with arrows that she has plucked. It now has this `fingering` and `name`, and has yet to
// be taken through `names_left`.
data Begun { fingering: Fingering, name: Name, names_left: List<Name> }

// `index` is the note that it waits for. `last_miss` lasts until she next gets something right.
pub type Practice {
  notes: List<PlayedNote>,
  pub readonly index: Size,
  pub readonly misses: Int = 0,
  pub readonly last_miss: Fingering? = none,
  begun: Begun? = none,
}

pub fn Practice.new(notes: [PlayedNote]) -> Practice {
  Practice { notes, index: next_sounded(notes, 0) }
}

// Muted notes are skipped.
fn next_sounded(notes: [PlayedNote], from: Size) -> Size {
  for index in from..notes.size {
    if notes[index].color() != :dull { return index }
  }

  notes.size
}

pub fn Practice.is_over(self) -> Bool { @index == @notes.size }

// The name that a note she has begun has to reach next.
pub fn Practice.next_name(self) -> Name? { @begun?.names_left.first() }

pub fn Practice.hear_pluck(edit self, played: Fingering) {
  require not @is_over()

  wanted = @notes[@index]
  name = name_of(played.pitch())
  if name == first_name(wanted) and played.contact.color() == wanted.color() {
    return @go_on(Begun { fingering: played, name, names_left: later_names(wanted) })
  }

  @misses += 1
  @last_miss = played
  if @begun?.fingering.string == played.string { @begun = none }
}

// Takes a slide or a touch, and the name that it left its string with.
pub fn Practice.hear_move(edit self, played: Fingering, name: Name) {
  before = copy (@begun else return)
  if played.string != before.fingering.string { return }
  if reaches(before, played, name) {
    @go_on(Begun { fingering: played, name, names_left: before.names_left[1..] })
  } else if name == :muted {
    @begun = none
  } else {
    @begun = Begun { ..before, fingering: played, name }
  }
}

// A quick slide can pass over a name between one move of the pointer and the next.
fn reaches(before: Begun, played: Fingering, name: Name) -> Bool {
  wanted = before.names_left[0]
  if name == wanted { return true }
  (:pressed(_), :pressed(_)) = (before.fingering.contact, played.contact) else return false
  (:note(from), :note(through), :note(to)) = (before.name, wanted, name) else return false
  from < through < to or to < through < from
}

fn Practice.go_on(edit self, take begun: Begun) {
  @last_miss = none
  if begun.names_left.is_empty() {
    @begun = none
    @index = next_sounded(@notes, @index + 1)
  } else {
    @begun = begun
  }
}
