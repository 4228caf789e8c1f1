import ./places { all_nodes }

fn after(seconds: F64, contact: Contact) -> Motion {
  var motion = Motion(4)
  _ = motion.play(Gesture { fingering: Fingering { string: 4, contact }, is_plucked: true })
  while motion.time < seconds and motion.is_moving() { motion.advance(0.02) }
  motion
}

// Counts the stretches where the string swings widely.
fn loops(motion: Motion) -> Int {
  wide = motion.shape(840).map(point => point.reach > motion.widest_swing() / 2.0)
  var count = 0
  for index in 1..wide.size {
    if wide[index] and not wide[index - 1] { count += 1 }
  }

  count
}

test "a touched string starts as one loop, and divides into as many as the denominator" {
  for node in all_nodes {
    expect loops(after(0.0, :node(node))) == 1
    settled = after(1.2, :node(node))
    expect loops(settled) == node.denominator
    expect settled.shape(840)[node.position() / 100].reach < 0.01
  }
}

test "a pluck always gives its fingering's note, whatever came before" (
  before: List<(Contact, Bool)>,
  fingering: Fingering,
) {
  var motion = Motion(fingering.string)
  for (contact, is_plucked) in before {
    _ = motion.play(Gesture { fingering: Fingering { ..fingering, contact }, is_plucked })
  }

  for contact in all_nodes.map(node => Contact.node(node)) + [fingering.contact] {
    played = Fingering { ..fingering, contact }
    expect motion.play(Gesture { fingering: played, is_plucked: true }) and motion.sounds_as(played)
  }
}

expect loops(after(1.2, :open)) == 1
expect not after(1.5, :between(45_000)).is_moving()
expect not after(30.0, :open).is_moving()
