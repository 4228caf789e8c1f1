// What the left hand does to a string, and the pitch that comes of it.
import ./pitch { StringNumber, harmonic_interval, interval_of, open_pitch }
import ./places {
  Hui, Node, Position, distance, hui_node, is_clearly_nearest, node_near, string_length,
}

// Where the finger is, whatever sound comes of it. A light touch is either at a `node` or `between`
// nodes. A string that's `pressed` is held against the wood, and sounds only from there to the
// bridge. Phrases are saved with these names.
pub type Contact = open | node(Node) | between(Position) | pressed(Position)

pub data Fingering { string: StringNumber, contact: Contact }

// The qin's three colors of sound, and the thud of a touch that misses. `class` gives each its ink
// in style.css. Stet's look already has a class called "muted", which grays any text.
pub table Color | class: Literal {
  open          | "open"
  harmonic      | "harmonic"
  pressed       | "pressed"
  muted         | "muted-note"
}

// A fingertip on glass is less exact than a mouse, so it finds a node from further off.
pub table Pointer | reach: Size {
  mouse           | 672
  finger          | 1260
}

pub fn light_touch(position: Position, pointer: Pointer) -> Contact {
  claim is_light_touch(result, position, pointer)

  if node_near(position, pointer.reach) is some(node) and is_clearly_nearest(node, position) {
    :node(node)
  } else {
    :between(position)
  }
}

// A light touch lands on a node that's within reach, unless it's in the middle fifth of the gap to
// the next one. Anywhere else, it's between them.
pub spec fn is_light_touch(contact: Contact, position: Position, pointer: Pointer) -> Bool {
  match contact {
    :node(found) => finds(found, position, pointer)
    :between(place) => place == position and every node: Node { not finds(node, position, pointer) }
    :open | :pressed(_) => false
  }
}

spec fn finds(node: Node, position: Position, pointer: Pointer) -> Bool {
  is_within_reach(node, position, pointer) and every other: Node {
    other == node or 3 * distance(node, position) <= 2 * distance(other, position)
  }
}

// These are README.md's figures, 0.8% of the string and 1.5%, and not the table's.
spec fn is_within_reach(node: Node, position: Position, pointer: Pointer) -> Bool {
  thousandths = if pointer == :finger { 15 } else { 8 }
  (position * node.denominator - string_length * node.numerator).abs() * 1000
    <= thousandths * string_length * node.denominator
}

// However close two nodes are, and however wide the fingertip, the middle fifth of the gap between
// them is muted.
pub proof fn middle_is_muted(left: Node, right: Node, position: Position, pointer: Pointer) {
  require every node: Node { not (left.position() < node.position() < right.position()) }
  require 3 * left.position() + 2 * right.position() < 5 * position
  require 5 * position < 2 * left.position() + 3 * right.position()

  claim light_touch(position, pointer) is :between(_)
}

// Nor does a neighbor crowd a node out. Anything within 0.7% of the string finds it.
pub proof fn every_node_can_be_found(node: Node, position: Position, pointer: Pointer) {
  require (position - node.position()).abs() * 1000 <= 7 * string_length

  claim light_touch(position, pointer) == :node(node)

  // No two nodes are closer than 1/8 and 1/7.
  prove every other: Node {
    other == node or (other.position() - node.position()).abs() >= 1500
  }

  prove finds(node, position, pointer)
}

pub fn Contact.color(self) -> Color {
  match self {
    :open => :open
    :node(_) => :harmonic
    :between(_) => :muted
    :pressed(_) => :pressed
  }
}

// Where the finger is, if there's one on the string.
pub fn Contact.position(self) -> Position? {
  match self {
    :open => none
    :node(node) => node.position()
    :between(position) | :pressed(position) => position
  }
}

pub fn open_string(string: StringNumber) -> Fingering { Fingering { string, contact: :open } }

pub fn marked_harmonic(string: StringNumber, hui: Hui) -> Fingering {
  Fingering { string, contact: :node(hui_node(hui)) }
}

// The pitch of a string of which only `length` is free to move.
pub fn stopped_pitch(string: StringNumber, length: Position) -> Int {
  open_pitch(string) + interval_of(F64(string_length) / F64(length))
}

// A muted note has no pitch.
pub fn Fingering.pitch(self) -> Int? {
  match @contact {
    :open => open_pitch(@string)
    :node(node) => open_pitch(@string) + harmonic_interval(node.denominator)
    :between(_) => none
    :pressed(position) => stopped_pitch(@string, position)
  }
}
