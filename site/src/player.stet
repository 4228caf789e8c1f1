// The state of the player's hands.
import ./strings
import ./rules/hands { Aim, Direction, Hands, Mode }
import ./rules/pitch { StringNumber }

pub var hands = Hands()

pub fn pluck(string: StringNumber) { strings.play(@hands.pluck(string)) }

pub fn put_down(pointer: Int, aim: Aim) { strings.play(@hands.put_down(pointer, aim)) }

pub fn drag(pointer: Int, aim: Aim) {
  for gesture in @hands.drag(pointer, aim) { strings.play(gesture) }
}

pub fn lift(pointer: Int) { @hands.lift(pointer) }

pub fn lift_all() { @hands.lift_all() }

pub fn hover(aim: Aim?) { @hands.hover(aim) }

pub fn step(direction: Direction) { @hands.step(direction) }

pub fn choose_mode(mode: Mode) { @hands.mode = mode }

pub fn set_plucks_on_click(is_on: Bool) { @hands.plucks_on_click = is_on }

// A button that's let go in another window is never reported.
task lift_on_leaving {
  loop {
    await Window.wait_for(["blur"])
    lift_all()
  }
}
