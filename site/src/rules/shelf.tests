fn name_after(names: [Str]) -> Text {
  new_kept(Phrase(), names.map(name => Kept { name, turn: 1, phrase: Phrase() })).name
}

test "a new phrase takes the lowest number that no name has" {
  expect name_after([]) == "Phrase 1"
  expect name_after(["Phrase 4", "Phrase 2", "Phrase 1"]) == "Phrase 3"
  expect name_after(["Step 1", "Phrase 10", "Phrase 2"]) == "Phrase 1"
  expect name_after(["Phrase 1", "Phrase 1", "Phrase 2"]) == "Phrase 3"
}
