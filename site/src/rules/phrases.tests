import ./playing { Whim, move, phrase_from, pluck, press, steps_from, touch }
import ./scores { at_speed }
import ./speed { Speed }

test "a move belongs to the last note on its string, and is dropped if there's none" {
  notes = phrase_from([
    pluck(0, 1, :open), pluck(10, 1, press(10)), pluck(20, 6, :open), move(30, 1, press(7)),
    move(40, 2, touch(7)),
  ]).notes
  expect notes.map(note => (note.string(), note.at, note.end()))
    == [(1, 0, 0), (1, 10, 30), (6, 20, 20)]
}

test "a 65th pluck isn't kept, though the 64th note can still slide" {
  var phrase = Phrase()
  for index in 0..64 { expect phrase.add(pluck(0, 1, press(9)).gesture, index) }
  expect phrase.add(move(0, 1, press(7)).gesture, 100)
  expect not phrase.add(pluck(0, 2, :open).gesture, 200)
  expect phrase.notes.size == 64 and phrase.notes[63].end() == 100
}

test "each string is played back as it was played, at the same instants or slower" (
  whims: List<Whim>,
) {
  (speed, times) = each((Speed.full, 1), (Speed.half, 2), (Speed.quarter, 4))
  steps = steps_from(whims)
  var played = List<(Int, Gesture)>(), at = 0
  for cue in at_speed(cues_of(phrase_from(steps).notes), speed) {
    played.push((at, Gesture { ..cue.gesture, speed: :full }))
    at += cue.pause.ms()
  }

  for string in 1..=7 {
    wanted = steps
      .filter(it => it.gesture.fingering.string == string)
      .map(it => (it.at * times, it.gesture))
    first = wanted.find_where(it => it.1.is_plucked) else wanted.size
    expect played.filter(it => it.1.fingering.string == string) == wanted[first..]
  }
}

test "the study's phrase is what Listen plays" {
  (cues, listened) = (cues_of(study.notes), scores.study())
  expect cues.map(cue => cue.gesture) == listened.map(cue => cue.gesture)
  expect cues[..cues.size - 1] == listened[..cues.size - 1]
}

test "a phrase that fills its 60 seconds takes four minutes at Quarter" {
  notes = phrase_from([pluck(0, 1, :open), pluck(59_999, 2, :open)]).notes
  expect at_speed(cues_of(notes), :quarter)[0].pause == 239_996ms
}

test "a note rings slowly only until its last move" {
  notes = phrase_from([
    pluck(0, 1, press(9)), pluck(10, 2, :open), move(20, 1, press(8)), move(30, 1, press(7)),
  ]).notes
  expect at_speed(cues_of(notes), :half).map(cue => cue.gesture.speed)
    == [:half, :full, :half, :full]
}
