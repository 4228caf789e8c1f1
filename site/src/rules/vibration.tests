import ./places { Node, all_nodes, hui_node }

fn plucked(contact: Contact, string: StringNumber = 1) -> Vibration {
  var vibration = Vibration(string)
  vibration.pluck(contact)
  vibration
}

fn harmonics_where(is_wanted: fn(Harmonic) -> Bool) -> List<Int> {
  var found = List<Int>()
  for harmonic in 1..=harmonic_count {
    if is_wanted(harmonic) { found.push(harmonic) }
  }

  found
}

// Lets a quarter of a second pass, and lists the harmonics that are still moving.
fn survivors(take vibration: Vibration) -> List<Int> {
  for _ in 0..25 { vibration.advance(0.01) }
  harmonics_where(harmonic => vibration.level(harmonic) > 0.0)
}

test "after a touch at any node, the multiples of its denominator are what's left" {
  for node in all_nodes {
    expect survivors(plucked(:node(node))) == harmonics_where(it => it % node.denominator == 0)
  }
}

test "a touch between nodes leaves nothing, though the pluck is heard" (position: Position) {
  vibration = plucked(:between(position))
  expect vibration.is_moving() and vibration.lowest_harmonic() is none
  expect survivors(vibration).is_empty()
}

test "touching a ringing string at 1/2 and then at 1/3 leaves the multiples of 6" {
  var vibration = plucked(:open)
  vibration.place_finger(:node(hui_node(7)))
  vibration.place_finger(:node(hui_node(5)))
  expect vibration.lowest_harmonic() == 6
  expect survivors(vibration) == [6, 12, 18, 24, 30, 36]
}

test "a slide changes the pitch and keeps the note" {
  var vibration = plucked(:pressed(56_000), string: 5)
  expect vibration.fundamental().is_near(165.0, 0.001)
  vibration.place_finger(:pressed(42_000))
  expect vibration.fundamental().is_near(220.0, 0.001) and vibration.lowest_harmonic() == 1
}

test "changing between a press and a light touch stops the note" {
  var pressed = plucked(:pressed(56_000)), touched = plucked(:node(hui_node(7)))
  pressed.place_finger(:node(hui_node(7)))
  touched.place_finger(:pressed(56_000))
  expect survivors(pressed).is_empty() and survivors(touched).is_empty()
}

test "a finger doesn't start a still string" (contact: Contact) {
  var vibration = Vibration(1)
  vibration.place_finger(contact)
  expect not vibration.is_moving()
}

test "whatever is played, the string comes to rest" (gestures: List<Gesture>) {
  var vibration = Vibration(1)
  for gesture in gestures { vibration.play(gesture) }
  for _ in 0..25 * (gestures.last()?.speed.stretch else 1) { vibration.advance(1.0) }
  expect not vibration.is_moving()
}

test "a string fades as much in one long step as in many short ones" {
  var at_once = plucked(each(Contact.open, :node(hui_node(7)), :pressed(56_000)))
  var by_blocks = copy at_once
  at_once.advance(4.0)
  for _ in 0..1500 { by_blocks.advance(128.0 / 48_000.0) }
  expect by_blocks.is_moving()
  for harmonic in 1..=harmonic_count {
    expect at_once.level(harmonic).is_near(by_blocks.level(harmonic), 0.001)
  }
}

// An open A loses half a neper of attack, 0.35 a second at its ends, and 0.104 to the air.
test "after two seconds an open string has a quarter of its level, and a pressed one less" {
  var open = plucked(:open, string: 5), pressed = plucked(:pressed(56_000), string: 5)
  for _ in 0..200 {
    open.advance(0.01)
    pressed.advance(0.01)
  }

  expect open.level(1).is_near(0.245, 0.001) and pressed.level(1).is_near(0.147, 0.001)
}

test "a string sounds at the pitch that the readout names" (fingering: Fingering) {
  vibration = plucked(fingering.contact, string: fingering.string)
  if vibration.lowest_harmonic() is some(lowest) {
    sounded = vibration.fundamental() * F64(lowest)
    for named in [vibration.pitch(), fingering.pitch()] {
      expect named is some(pitch) and (sounded / hertz(pitch)).is_near(1.0, 1e-6)
    }
  }
}
