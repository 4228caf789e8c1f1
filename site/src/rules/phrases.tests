import ./playing { move, phrase_from, pluck, press, touch }

test "a move belongs to the last note on its string, and is dropped if there's none" {
  notes = phrase_from([
    pluck(0, 1, :open), pluck(10, 1, press(10)), pluck(20, 6, :open), move(30, 1, press(7)),
    move(40, 2, touch(7)),
  ]).notes
  expect notes.map(note => (note.string(), note.at, note.end()))
    == [(1, 0, 0), (1, 10, 30), (6, 20, 20)]
}
