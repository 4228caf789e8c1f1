// The player's hands, and how far she has come in the lesson.
import ./finder
import ./session
import ./strings
import ./rules/hands { Aim, Direction, Hands, Mode, Waypoint }
import ./rules/lessons { Lesson, Task }
import ./rules/pitch { StringNumber }
import ./rules/recording { Stamp }
import ./rules/vibration { Gesture }

pub var hands = Hands()
pub var lesson = Lesson()

// Her own playing is her plucks, and what she then does to those notes. A slide or a touch on a
// note that the page plucked isn't part of it.
fn play(gesture: Gesture, stamp: Stamp) {
  proved require gesture.speed == :full

  if strings.play(gesture, :learner) != :own_note { return }
  session.hear(gesture, stamp)

  // The lesson doesn't hear a touch or a press that failed to give its note.
  if strings.is_sounding(gesture.fingering) { @lesson.hear(gesture, finder.tolerance) }
}

pub fn pluck(string: StringNumber, stamp: Stamp) { play(@hands.pluck(string), stamp) }

pub fn put_down(pointer: Int, aim: Aim, stamp: Stamp) { play(@hands.put_down(pointer, aim), stamp) }

// `trail` has the moves that the browser merged into this one. A sweep's plucks are all heard now,
// but each has the moment at which she came to its string.
pub fn drag(pointer: Int, aim: Aim, stamp: Stamp, trail: [Waypoint]) {
  before = copy @hands
  for gesture in @hands.drag(pointer, aim) {
    plucked_at = if gesture.is_plucked {
      before.first_pluck(pointer, trail, gesture.fingering.string)
    } else {
      none
    }

    play(gesture, plucked_at else stamp)
  }
}

pub fn lift(pointer: Int) { @hands.lift(pointer) }

pub fn lift_all() { @hands.lift_all() }

pub fn hover(aim: Aim?) { @hands.hover(aim) }

pub fn step(direction: Direction) { @hands.step(direction) }

pub fn choose_mode(mode: Mode) { @hands.mode = mode }

pub fn set_plucks_on_click(is_on: Bool) { @hands.plucks_on_click = is_on }

pub fn choose_task(task: Task) { @lesson.current = task }

// A button that's let go in another window is never reported.
task lift_on_leaving {
  loop {
    await Window.wait_for(["blur"])
    lift_all()
  }
}
