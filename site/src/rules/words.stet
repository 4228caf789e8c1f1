// How the page names places and notes.
import ./fingering { Contact }
import ./places { Position, hui_count, hui_position }

// Qin players name a place by the dot before it and the tenths of the way to the next, as in 7.6.
pub fn place_name(position: Position) -> Text {
  if position < hui_position(1) - half_tenth { return "before dot 1" }
  for hui in 1..hui_count {
    (from, to) = (hui_position(hui), hui_position(hui + 1))
    tenths = (20 * (position - from) + to - from) / (2 * (to - from))
    if tenths <= 0 { return "dot {hui}" }
    if tenths < 10 { return "dot {hui}.{tenths}" }
  }

  if position > hui_position(hui_count) + half_tenth { "past dot 13" } else { "dot 13" }
}

// The gap at each end of the row of dots is 3,500 steps, and this is half of a tenth of that.
const half_tenth = 175

// A few words on where the finger is.
pub fn contact_name(contact: Contact) -> Text {
  match contact {
    :open => "open"
    :node(node) => if node.hui() is some(hui) {
      "dot {hui} · {node.label()}"
    } else {
      "no dot · {node.label()}"
    }
    :between(_) => "between nodes"
    :pressed(position) => place_name(position)
  }
}
