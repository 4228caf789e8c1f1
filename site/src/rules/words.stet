// How the page names a place on a string, wherever it shows one, and what the readout says of a
// note.
import ./fingering { Contact, Fingering }
import ./motion { Motion }
import ./places { Node, Position, hui_count, hui_position, string_length }

// Qin players name a place by the dot before it and the tenths of the way to the next, as in 7.6.
// The notes crowd together between the bridge and dot 1, so that's counted in hundredths.
fn place_by_dots(position: Position) -> Text {
  hundredths = parts_along(position, 0, hui_position(1), 100)
  if hundredths < 100 { return "dot 0.{hundredths.zero_pad(2)}" }
  for hui in 1..=hui_count {
    next = if hui < hui_count { hui_position(hui + 1) } else { string_length }
    tenths = parts_along(position, hui_position(hui), next, 10)
    if tenths <= 0 { return "dot {hui}" }
    if tenths < 10 { return "dot {hui}.{tenths}" }
  }

  // The nut has no dot to round up to.
  "dot {hui_count}.9"
}

// How far a place is along a gap that's cut into `parts`, to the nearest one.
fn parts_along(position: Position, from: Int, to: Int, parts: Int) -> Int {
  (2 * parts * (position - from) + to - from) / (2 * (to - from))
}

// Beside a finger on the qin, as in "dot 7 · 1/2" or "between nodes".
pub fn place_on_qin(contact: Contact) -> Text {
  match contact {
    :open => "open"
    :node(node) => if node.hui() is some(hui) {
      "dot {hui} · {node.label()}"
    } else {
      "no dot · {node.label()}"
    }
    :between(_) => "between nodes"
    :pressed(position) => place_by_dots(position)
  }
}

// In the list of ways, as in "dot 7" or "open".
pub fn place_in_ways(contact: Contact) -> Text {
  contact.position().map(position => place_by_dots(position)) else "open"
}

// In a written phrase, as in "string 4, dot 7". An open string has no place.
pub fn place_in_writing(fingering: Fingering) -> Text {
  position = fingering.contact.position() else return "string {fingering.string}"
  "string {fingering.string}, {place_by_dots(position)}"
}

pub fn title(motion: Motion) -> Text {
  string = motion.vibration.string
  match motion.vibration.lowest_harmonic() {
    none => "Muted, on string {string}"
    some(1) if motion.contact is :open => "Open string {string}"
    some(1) => "Pressed, on string {string}"
    some(harmonic) => "Harmonic {harmonic} of string {string}"
  }
}

// Says why the note sounds as it does.
pub fn explanation(motion: Motion) -> Text {
  match (motion.contact, motion.vibration.lowest_harmonic()) {
    (:between(_), _) => "The finger is between nodes, where every vibration moves the string, so it damps them all. Try level with a dot."
    (_, none) => "The finger caught all that was still ringing. Pluck the string again."
    (:open, _) => "The whole string swings in one loop, with all of its harmonics riding on it."
    (:node(node), some(lowest)) => touch_explanation(node, lowest)
    (:pressed(position), _) => {
      percent = (100 * position + string_length / 2) / string_length
      "Pressing ({place_by_dots(position)}) leaves {percent}% of the string to swing, with all of its harmonics. Hold and drag to slide."
    }
  }
}

fn touch_explanation(node: Node, lowest: Int) -> Text {
  survivors = "only harmonics {lowest}, {2 * lowest}, {3 * lowest}… ring on"
  if lowest != node.denominator {
    return "The touch at {node.label()} came after another one, so {survivors}."
  }

  place = if node.hui() is some(hui) { "dot {hui}" } else { "which has no dot" }
  "A touch at {node.label()} ({place}) divides the string into {lowest} loops, and {survivors}."
}
