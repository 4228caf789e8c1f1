import ./places { Hui }
import ./ways { place_to_press }

test "a place at a dot is named for it" (hui: Hui) {
  expect place_name(hui_position(hui)) == "dot {hui}"
}

// These are the places that qin tablature gives for a C major scale on the first string.
test "places between dots have their traditional names" {
  names = [38, 40, 41, 43, 45, 47, 48, 50].map(
    note => place_to_press(1, note).map(it => place_name(it)) else ""
  )
  expect names
    == ["past dot 13", "dot 10.8", "dot 10", "dot 9", "dot 7.9", "dot 7.3", "dot 7", "dot 6.4"]
}

expect place_name(9_000) == "before dot 1"
