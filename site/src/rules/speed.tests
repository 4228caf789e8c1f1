// These play slowed phrases on the strings' model.
import ./cues { at_speed, cues_of }
import ./phrases { PlayedNote }
import ./pitch { pitch_name }
import ./playing { Heard, Whim, listen_to, move, phrase_from, pluck, press, steps_from, touch }
import ./study { study }
import ./vibration { Vibration }
import ./writing { names_label }

// Each pluck, and each move on a note that can still be heard.
fn audible(notes: [PlayedNote], speed: Speed) -> List<Heard> {
  listen_to(notes, speed).filter(it => not it.is_late)
}

test "at any speed, a phrase has the same pitches, in the same order and rhythm" (
  whims: List<Whim>,
) {
  notes = phrase_from(steps_from(whims)).notes
  at_full = audible(notes, :full)
  for (speed, times) in [(Speed.half, 2), (Speed.quarter, 4)] {
    expect audible(notes, speed) == at_full.map(it => Heard { ..it, at: it.at * times })
  }
}

fn names_heard(notes: [PlayedNote], speed: Speed) -> Text {
  audible(notes, speed).map(it => pitch_name(it.pitch)).join(" → ")
}

test "a slowed touch finds just the harmonics that it did, and a slowed slide lasts to its end" {
  (steps, names) = each(
    ([pluck(0, 7, :open), move(1_500, 7, touch(1))], "D3 → D6"),
    ([pluck(0, 7, :open), move(6_000, 7, touch(1))], "D3 → ×"),
    ([pluck(0, 7, :open), move(50_000, 7, touch(1))], "D3"),
    ([pluck(0, 1, touch(9)), move(900, 1, touch(6))], "G3 → B5"),
    ([pluck(0, 5, press(9)), move(4_000, 5, press(7))], "E3 → A3"),
  )
  notes = phrase_from(steps).notes
  expect names_label(notes[0]) == names
  for speed in Speed.all { expect names_heard(notes, speed) == names }
}

test "muting a note that has just died out is written, but can't be heard at any speed" {
  notes = phrase_from([
    pluck(0, 1, touch(9)), move(1_900, 1, touch(3)), move(2_000, 1, :between(45_000)),
  ]).notes
  expect names_label(notes[0]) == "G3 → B5 → ×"
  for speed in Speed.all { expect names_heard(notes, speed) == "G3 → B5" }
}

test "a quarter of a second into the study's 25th note, at any speed, 60% of it is left" {
  for speed in Speed.all {
    var vibration = Vibration(7)
    vibration.play(at_speed(cues_of(study.notes[24..25]), speed)[0].gesture)
    plucked = vibration.level(1)
    for _ in 0..25 * speed.stretch { vibration.advance(0.01) }
    expect (vibration.level(1) / plucked).is_near(0.6, 0.005)
  }
}
