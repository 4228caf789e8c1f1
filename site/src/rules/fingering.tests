import ./pitch { pitch_name }

fn name_of(string: StringNumber, contact: Contact) -> Text? {
  Fingering { string, contact }.pitch().map(pitch => pitch_name(pitch))
}

test "touching and pressing agree at 1/3 of a string, and differ by an octave at 2/3" {
  expect name_of(1, light_touch(28_100, :mouse)) == "G3"
  expect name_of(1, :pressed(28_000)) == "G3"
  expect name_of(1, light_touch(56_100, :mouse)) == "G3"
  expect name_of(1, :pressed(56_000)) == "G2"
}

test "a touch between nodes has no pitch" {
  expect light_touch(45_000, :mouse) == :between(45_000)
  expect name_of(1, :between(45_000)) is none
}

test "a mouse finds the middle from 0.8% of the string away, and a finger from 1.5%" {
  (pointer, steps) = each((Pointer.mouse, 672), (Pointer.finger, 1260))
  side = each(-1, 1)
  expect light_touch(42_000 + side * steps, pointer) == :node(hui_node(7))
  expect light_touch(42_000 + side * (steps + 1), pointer) is :between(_)
}
