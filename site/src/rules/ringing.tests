import ./places { hui_node }

test "the proved moment is a third of a second, and leaves the multiples of 5 of a touch at 2/5" {
  block = 128.0 / each(44_100.0, 48_000.0)
  speed = each(Speed.full, :half, :quarter)
  expect 0.3 < F64(blocks) * block < 0.35
  fingering = Fingering { string: 1, contact: :node(hui_node(6)) }
  for harmonic in 1..=40 {
    expect (level_after_pluck(Vibration(1), fingering, speed, harmonic, block) > 0.0)
      == (harmonic % 5 == 0)
  }
}
