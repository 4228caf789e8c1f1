import ./playing { Whim, move, phrase_from, pluck, press, steps_from }

test "each string is played back as it was played, at the same instants or slower" (
  whims: List<Whim>,
) {
  (speed, times) = each((Speed.full, 1), (Speed.half, 2), (Speed.quarter, 4))
  steps = steps_from(whims)
  var played = List<(Int, Gesture)>(), at = 0
  for cue in at_speed(cues_of(phrase_from(steps).notes), speed) {
    played.push((at, Gesture { ..cue.gesture, speed: :full }))
    at += cue.pause.ms()
  }

  for string in 1..=7 {
    wanted = steps
      .filter(it => it.gesture.fingering.string == string)
      .map(it => (it.at * times, it.gesture))
    first = wanted.find_where(it => it.1.is_plucked) else wanted.size
    expect played.filter(it => it.1.fingering.string == string) == wanted[first..]
  }
}

test "a phrase that fills its 60 seconds takes four minutes at Quarter" {
  notes = phrase_from([pluck(0, 1, :open), pluck(59_999, 2, :open)]).notes
  expect at_speed(cues_of(notes), :quarter)[0].pause == 239_996ms
}

test "a note rings slowly only until its last move" {
  notes = phrase_from([
    pluck(0, 1, press(9)), pluck(10, 2, :open), move(20, 1, press(8)), move(30, 1, press(7)),
  ]).notes
  expect at_speed(cues_of(notes), :half).map(cue => cue.gesture.speed)
    == [:half, :full, :half, :full]
}
