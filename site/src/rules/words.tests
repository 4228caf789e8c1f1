import ./pitch { highest_note, lowest_note }
import ./places { Hui }
import ./ways { place_to_press, ways_to_play }

test "a place at a dot is named for it" (hui: Hui) {
  expect place_by_dots(hui_position(hui)) == "dot {hui}"
}

// These are the places that qin tablature gives for a C major scale on the first string.
test "places between dots have their traditional names" {
  names = [38, 40, 41, 43, 45, 47, 48, 50].map(
    note => place_to_press(1, note).map(it => place_by_dots(it)) else ""
  )
  expect names
    == ["dot 13.1", "dot 10.8", "dot 10", "dot 9", "dot 7.9", "dot 7.3", "dot 7", "dot 6.4"]
}

test "no two notes that are offered pressed on one string have the same place name" {
  tolerance = each(1, 25, 49)
  var notes = Map<Text, Int>()
  for note in lowest_note..=highest_note {
    for way in ways_to_play(note, tolerance) {
      if way.contact is not :pressed(_) { continue }
      expect notes.put("String {way.string}, {place_in_ways(way.contact)}", note) is none
    }
  }
}

// Where a name leads, taking the bridge as dot 0 and the nut as dot 14.
fn follow(name: Str) -> Int? {
  number = try (try name.strip_prefix("dot ")).to_float()
  dot = try number.floor().to_int(low: 0, high: 13)
  from = if dot == 0 { 0 } else { hui_position(dot) }
  to = if dot == 13 { 84_000 } else { hui_position(dot + 1) }
  (F64(from) + F64(to - from) * (number - F64(dot))).round().to_int()
}

test "every place has the name that leads nearest to it" {
  var names = List.filled_by(100, n => "dot 0.{n.zero_pad(2)}")
  for dot in 1..=13 {
    names.push("dot {dot}")
    for tenths in 1..=9 { names.push("dot {dot}.{tenths}") }
  }

  places = names.filter_map(name => follow(name))
  var nearest = 0
  for position in 1..=84_000 {
    if places.get(nearest + 1) is some(next) and next - position <= position - places[nearest] {
      nearest += 1
    }

    expect place_by_dots(position) == names[nearest]
  }
}

expect place_by_dots(9_000) == "dot 0.86"
expect place_by_dots(9_450) == "dot 0.90"
expect place_by_dots(84_000) == "dot 13.9"
