import math { pi }

expect all_nodes.size == 21

expect all_nodes.filter(node => node.hui() is none).map(node => node.label())
  == ["1/7", "2/7", "3/7", "4/7", "5/7", "6/7", "3/8", "5/8"]

test "the dots run from the bridge to the nut, and mirror each other" (hui: Hui) {
  expect hui_position(hui) + hui_position(14 - hui) == string_length
  expect hui == 1 or hui_position(hui - 1) < hui_position(hui)
  expect hui_node(hui).hui() == hui
}

test "a finger spares just the harmonics whose sine wave is still under it" (harmonic: u8) {
  for node in all_nodes {
    swing = (pi * F64(harmonic) * F64(node.position()) / F64(string_length)).sin()
    expect node.spares(harmonic) == (swing.abs() < 1e-9)
  }
}

test "a fingertip finds a node up to the edge of its reach, and no further" {
  expect node_near(42_600, 600)?.label() == "1/2"
  expect node_near(41_400, 600)?.label() == "1/2"
  expect node_near(42_601, 600) is none
}

test "a wide fingertip takes the nearer of two nodes" {
  expect node_near(11_200, 1500)?.label() == "1/8"
  expect node_near(11_300, 1500)?.label() == "1/7"
}
