// What the left hand does to a string, and the pitch that comes of it.
import ./pitch { StringNumber, harmonic_interval, interval_of, open_pitch }
import ./places { Node, Position, distance, hui_node, Hui, node_near, string_length }

// A light touch is either at a `node` or `between` nodes. A string that's `pressed` is held against
// the wood, and sounds only from there to the bridge.
pub type Contact = open | node(Node) | between(Position) | pressed(Position)

pub data Fingering { string: StringNumber, contact: Contact }

// The qin's three colors of sound, and the thud of a touch that misses.
pub type Color = open | harmonic | pressed | dull

pub fn light_touch(position: Position, reach: Size) -> Contact {
  claim match result {
    :node(found) => every node: Node {
      distance(found, position) <= min(reach, distance(node, position))
    }
    :between(_) => every node: Node { distance(node, position) > reach }
    :open | :pressed(_) => false
  }

  if node_near(position, reach) is some(node) { :node(node) } else { :between(position) }
}

pub fn Contact.color(self) -> Color {
  match self {
    :open => :open
    :node(_) => :harmonic
    :between(_) => :dull
    :pressed(_) => :pressed
  }
}

// Where the finger is, if there's one on the string.
pub fn Contact.position(self) -> Position? {
  match self {
    :open => none
    :node(node) => node.position()
    :between(position) | :pressed(position) => position
  }
}

pub fn open_string(string: StringNumber) -> Fingering { Fingering { string, contact: :open } }

pub fn marked_harmonic(string: StringNumber, hui: Hui) -> Fingering {
  Fingering { string, contact: :node(hui_node(hui)) }
}

// The pitch of a string of which only `length` is free to move.
pub fn stopped_pitch(string: StringNumber, length: Position) -> Int {
  open_pitch(string) + interval_of(F64(string_length) / F64(length))
}

// A muted note has no pitch.
pub fn Fingering.pitch(self) -> Int? {
  match @contact {
    :open => open_pitch(@string)
    :node(node) => open_pitch(@string) + harmonic_interval(node.denominator)
    :between(_) => none
    :pressed(position) => stopped_pitch(@string, position)
  }
}
