import ./playing { Step, Whim, move, phrase_from, pluck, press, steps_from }

// The browser's clock is at 5 seconds when a step is at 0.
fn stamped(step: Step) -> Stamped {
  Stamped { stamp: Stamp(5000 + step.at), gesture: step.gesture }
}

fn recorded(steps: [Step]) -> Recording {
  var recording = Recording()
  for step in steps { _ = recording.add(stamped(step)) }
  recording
}

test "a phrase has her moments, in whatever order the page hears of them" (
  whims: List<Whim>,
  delays: [u8; 60],
) {
  var steps = steps_from(whims)
  for index, edit step in steps { step.at += index }
  order = List
    .filled_by(steps.size, index => index)
    .sorted_by(index => steps[index].at + 4 * Int(delays[index]))
  recording = recorded(order.map(index => steps[index]))
  expect recording.phrase().notes == phrase_from(steps).notes
  expect recording.note_count == steps.count(step => step.gesture.is_plucked)
}

test "a recording runs for 60 seconds from the first pluck, and not from a move before that" {
  before = move(-900, 2, press(7))
  expect not recorded([before]).is_out_of_time(Stamp(900_000))
  expect recorded([before]).phrase().notes.is_empty()
  recording = recorded([before, pluck(0, 2, :open), pluck(59_999, 1, :open)])
  expect not recording.is_out_of_time(Stamp(64_999)) and recording.is_out_of_time(Stamp(65_000))
  expect recording.phrase().notes.map(note => (Int(note.at), note.moves.size))
    == [(0, 0), (59_999, 0)]
}

test "a 65th pluck isn't kept, though the 64th note can still slide" {
  var recording = Recording()
  for at in 0..64 { expect recording.add(stamped(pluck(at, 1, press(9)))) }
  expect recording.add(stamped(move(100, 1, press(7))))
  expect not recording.add(stamped(pluck(200, 2, :open)))
  notes = recording.phrase().notes
  expect notes.size == 64 and notes[63].end() == 100
}
