// The player's hands, and how far she has come in the lesson.
import ./finder
import ./session
import ./strings
import ./rules/hands { Aim, Direction, Hands, Mode }
import ./rules/lessons { Lesson, Task }
import ./rules/pitch { StringNumber }
import ./rules/stamps { Stamp, Stamped }
import ./rules/trails { Trail, Waypoint }

pub var hands = Hands()
pub var lesson = Lesson()

// Her own playing is her plucks, and what she then does to those notes. A slide or a touch on a
// note that the page plucked isn't part of it.
fn play(played: Stamped) {
  proved require played.gesture.speed == :full

  gesture = played.gesture
  if strings.play(gesture, :learner) != :own_note { return }
  session.hear(played)

  // The lesson doesn't hear a touch or a press that failed to give its note.
  if strings.is_sounding(gesture.fingering) { @lesson.hear(gesture, finder.tolerance) }
}

pub fn pluck(string: StringNumber, stamp: Stamp) {
  play(Stamped { stamp, gesture: @hands.pluck(string) })
}

pub fn put_down(pointer: Int, point: Waypoint) {
  play(Stamped { stamp: point.stamp, gesture: @hands.put_down(pointer, point.aim) })
}

pub fn drag(pointer: Int, trail: Trail) {
  for played in trail.drag(edit @hands, pointer) { play(played) }
}

pub fn lift(pointer: Int) { @hands.lift(pointer) }

pub fn lift_all() { @hands.lift_all() }

pub fn hover(aim: Aim?) { @hands.hover(aim) }

pub fn step(direction: Direction) { @hands.step(direction) }

pub fn choose_mode(mode: Mode) { @hands.mode = mode }

pub fn set_plucks_on_click(is_on: Bool) { @hands.plucks_on_click = is_on }

pub fn choose_task(task: Task) { @lesson.current = task }

// A button that's let go in another window is never reported.
task lift_on_leaving {
  loop {
    await Window.wait_for(["blur"])
    lift_all()
  }
}
