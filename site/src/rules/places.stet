// Places along a string: its nodes, the thirteen inlaid dots, and what a fingertip finds there.

// A string is this many steps long. Every number up to 8 divides it, so each node is on a step.
pub const string_length = 84_000

// A distance from the bridge, which is at the player's right hand.
pub type Position = Int where 0 < it <= string_length

// No dot marks a finer division than eighths, so those are the last of the simple fractions.
pub const finest_division = 8

pub type Division = Int where 1 <= it <= finest_division

// A simple fraction of the string, in lowest terms.
pub data Node { numerator: Division, denominator: Division }
  where numerator < denominator and is_in_lowest_terms(numerator, denominator)

fn is_in_lowest_terms(numerator: Division, denominator: Division) -> Bool {
  every factor in 2..=finest_division { numerator % factor != 0 or denominator % factor != 0 }
}

pub fn Node.position(self) -> Position {
  claim result * @denominator == string_length * @numerator

  string_length / @denominator * @numerator
}

// A harmonic has as many equal loops as its number. A finger leaves it alone if a whole number of
// those loops fit between the bridge and the finger, since the string is then still at that point.
pub fn Node.spares(self, harmonic: u8) -> Bool {
  claim result == (harmonic % @denominator == 0)

  Int(harmonic) * @numerator % @denominator == 0
}

pub fn Node.label(self) -> Text { "{@numerator}/{@denominator}" }

// The dots are called hui, and are numbered from the bridge.
pub const hui_count = 13

pub type Hui = Int where 1 <= it <= hui_count

pub table hui_node(hui: Hui) -> Node {
  1  => Node { numerator: 1, denominator: 8 }
  2  => Node { numerator: 1, denominator: 6 }
  3  => Node { numerator: 1, denominator: 5 }
  4  => Node { numerator: 1, denominator: 4 }
  5  => Node { numerator: 1, denominator: 3 }
  6  => Node { numerator: 2, denominator: 5 }
  7  => Node { numerator: 1, denominator: 2 }
  8  => Node { numerator: 3, denominator: 5 }
  9  => Node { numerator: 2, denominator: 3 }
  10 => Node { numerator: 3, denominator: 4 }
  11 => Node { numerator: 4, denominator: 5 }
  12 => Node { numerator: 5, denominator: 6 }
  13 => Node { numerator: 7, denominator: 8 }
}

pub fn hui_position(hui: Hui) -> Position { hui_node(hui).position() }

// The sevenths, 3/8 and 5/8 ring too, but have no dot.
pub fn Node.hui(self) -> Hui? {
  for hui in 1..=hui_count {
    if hui_node(hui) == self { return hui }
  }

  none
}

pub fn distance(node: Node, position: Position) -> Int {
  claim result * node.denominator
    == (position * node.denominator - string_length * node.numerator).abs()

  (node.position() - position).abs()
}

// A fingertip has some width, so it finds the nearest node that's within `reach` of its middle.
pub fn node_near(position: Position, reach: Size) -> Node? {
  claim (result is none) == every node: Node { distance(node, position) > reach }
  claim if result is some(found) {
    every node: Node { distance(found, position) <= distance(node, position) }
  }

  prove every node: Node { all_nodes.has(node) }
  nearest = try all_nodes.min_by(node => distance(node, position))
  if distance(nearest, position) <= reach { nearest } else { none }
}

// Whether a place is at most two fifths of the way from `node` to the next one. Some nodes are
// closer together than a fingertip is wide, and there still has to be room to miss them both.
pub fn is_clearly_nearest(node: Node, position: Position) -> Bool {
  prove every other: Node { all_nodes.has(other) }
  all_nodes.all(
    other => other == node or 3 * distance(node, position) <= 2 * distance(other, position)
  )
}

pub const all_nodes: List<Node> = list_nodes()

fn list_nodes() -> List<Node> {
  var nodes = List<Node>()
  for denominator in 2..=finest_division {
    for numerator in 1..denominator {
      if is_in_lowest_terms(numerator, denominator) { nodes.push(Node { numerator, denominator }) }
    }
  }

  nodes
}
