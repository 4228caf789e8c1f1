// A first lesson in eight small tasks, each of which is finished by playing it.
import ./fingering { Fingering }
import ./pitch { note_of }
import ./vibration { Gesture }
import ./ways { Tolerance, is_in_tune }

// `loops` is the harmonic that a task asks for, and `shows_dots` says whether to point out where.
pub table Task | title: Str             | loops: Int? | shows_dots: Bool | instruction: Str {
  pluck        | "Pluck a string"       | none        | false            | "Press a key from 1 to 7, or tap its number on the qin."
  halves       | "Divide it in two"     | 2           | true             | "Touch a string lightly, level with the big middle dot."
  thirds       | "Divide it in three"   | 3           | true             | "Now touch at 1/3 or 2/3. The two places ring alike, because both are thirds."
  miss         | "Miss on purpose"      | none        | false            | "Touch halfway between dots 7 and 8, and hear the note go dull."
  fifths       | "Find five loops"      | 5           | false            | "Four of the dots give five loops. Read the fractions to find one."
  slide        | "Make it sing"         | none        | false            | "Choose Press and slide, then hold a string down and drag along it."
  echo         | "Echo a note"          | none        | false            | "Choose Touch lightly, and C3 on the piano. On the qin, click its diamond, then its ring."
  sevenths     | "Find the hidden bell" | 7           | false            | "No dot gives seven loops. Choose Touch lightly, and hunt between dots 6 and 7."
}

// `current` is none once every task is done.
pub type Lesson {
  pub current: Task? = some(:pluck),
  pub readonly done: Set<Task> = Set(),
  last_plucked: Fingering? = none,
}

pub fn Lesson.new() -> Lesson { Lesson {} }

pub fn Lesson.hear(edit self, gesture: Gesture, tolerance: Tolerance) {
  if @current is some(task) and @is_met(task, gesture, tolerance) { @finish(task) }
  if gesture.is_plucked { @last_plucked = gesture.fingering }
}

// Goes on to the next task that's left, and then back for any that were skipped.
fn Lesson.finish(edit self, task: Task) {
  @done.add(task)
  left = Task.all.filter(other => not @done.has(other))
  @current = if left.first_where(other => Int(other) > Int(task)) is some(next) {
    next
  } else {
    left.first()
  }
}

fn Lesson.is_met(self, task: Task, gesture: Gesture, tolerance: Tolerance) -> Bool {
  played = gesture.fingering
  match task {
    :pluck => gesture.is_plucked
    :halves | :thirds | :fifths | :sevenths =>
      played.contact is :node(node) and task.loops == node.denominator
    :miss => gesture.is_plucked and played.contact is :between(_)
    :slide => not gesture.is_plucked and @last_plucked is some(start) and is_slide(start, played)
    :echo =>
      gesture.is_plucked and @last_plucked is some(first) and is_echo(first, played, tolerance)
  }
}

// This is about a semitone in the middle of a string, so an unsteady click doesn't count.
const shortest_slide = 2_500

fn is_slide(start: Fingering, end: Fingering) -> Bool {
  (:pressed(from), :pressed(to)) = (start.contact, end.contact) else return false
  start.string == end.string and (to - from).abs() >= shortest_slide
}

fn is_echo(first: Fingering, second: Fingering, tolerance: Tolerance) -> Bool {
  pitch = first.pitch() else return false
  note = note_of(pitch) else return false
  first.contact.color() != second.contact.color()
    and is_in_tune(first, note, tolerance)
    and is_in_tune(second, note, tolerance)
}
