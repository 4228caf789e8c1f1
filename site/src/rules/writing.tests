import ./playing { Step, move, phrase_from, pluck, press, touch }
import ./study { study }

fn written(steps: [Step]) -> List<Text> { phrase_from(steps).notes.map(note => note_label(note)) }

fn names(steps: [Step]) -> Text { names_label(phrase_from(steps).notes[0]) }

test "a note is written with its name, color, string and place" {
  expect written([
    pluck(0, 6, :open), pluck(1, 4, touch(7)), pluck(2, 5, press(9)), pluck(3, 2, :between(45_360)),
    pluck(4, 7, :pressed(8_400)),
  ])
    == [
      "C3, open, string 6", "G3, harmonic, string 4, dot 7", "E3, pressed, string 5, dot 9",
      "×, muted, string 2, dot 7.4", "F♯6, pressed, string 7, dot 0.80",
    ]
}

fn slide(dots: [Int]) -> List<Step> {
  var steps: List<Step> = [pluck(0, 1, press(dots[0]))]
  for index in 1..dots.size { steps.push(move(50 * index, 1, press(dots[index]))) }
  steps
}

test "a slide is written with each name where it turns back, and the last" {
  expect names(slide([10, 9, 8, 7])) == "F2 → C3"
  expect names(slide([10, 9, 7, 7, 8, 9])) == "F2 → C3 → G2"
  expect names(slide([7, 8, 10, 9, 7, 5, 7])) == "C3 → F2 → G3 → C3"
  expect names(slide([9, 8, 9])) == "G2 → A2 → G2"
}

test "a vibrato within a name has no arrow" {
  expect names([
    pluck(0, 5, press(7)), move(30, 5, :pressed(42_240)), move(60, 5, :pressed(41_760)),
  ]) == "A3"
}

test "a touch is written as what it leaves ringing" {
  expect names([pluck(0, 1, :open), move(200, 1, touch(7))]) == "C2 → C3"
  expect names([pluck(0, 1, touch(7)), move(200, 1, touch(9))]) == "C3 → G4"
  expect names([pluck(0, 1, touch(4)), move(200, 1, touch(7))]) == "C4"
  expect names([pluck(0, 1, :open), move(200, 1, :between(45_000))]) == "C2 → ×"
  expect names(slide([7, 9]) + [move(200, 1, touch(7)), move(210, 1, press(5))]) == "C3 → G2 → ×"
  expect names([pluck(0, 1, :between(45_000)), move(20, 1, touch(7))]) == "×"
}

test "a late touch finds only the harmonics that are left" {
  expect names([pluck(0, 7, :open), move(500, 7, touch(1))]) == "D3 → D6"
  expect names([pluck(0, 7, :open), move(6_000, 7, touch(1))]) == "D3 → ×"
  expect names([pluck(0, 7, :open), move(50_000, 7, touch(1))]) == "D3"
}

test "the study has 34 notes, three of which slide" {
  expect study.notes.size == 34
  expect study.notes[..5].map(note => note_label(note)) == [
    "C2, open, string 1", "F2, open, string 3", "G2, open, string 4", "C3, open, string 6",
    "F2, open, string 3",
  ]
  expect study.notes[23..26].map(note => names_label(note))
    == ["F3 → G3", "A3 → C4 → A3", "G3 → F3"]
  expect study.notes.count(note => not later_names(note).is_empty()) == 3
}
