import ./pitch { pitch_name }

fn name_of(string: StringNumber, contact: Contact) -> Text? {
  Fingering { string, contact }.pitch().map(pitch => pitch_name(pitch))
}

test "touching and pressing agree at 1/3 of a string, and differ by an octave at 2/3" {
  expect name_of(1, light_touch(28_100, 600)) == "G3"
  expect name_of(1, :pressed(28_000)) == "G3"
  expect name_of(1, light_touch(56_100, 600)) == "G3"
  expect name_of(1, :pressed(56_000)) == "G2"
}

test "a touch between nodes has no pitch" {
  expect light_touch(45_000, 600) == :between(45_000)
  expect name_of(1, :between(45_000)) is none
}
