import ./places { hui_node }

type Move =
  | put_down(Bool, Aim)
  | drag(Bool, Aim)
  | lift(Bool)
  | hover(Aim?)
  | step(Direction)
  | choose(Mode)

// Returns the last gesture that a move makes, by one of two pointers.
fn make(edit hands: Hands, move: Move) -> Gesture? {
  match move {
    :put_down(second, aim) => return hands.put_down(if second { 2 } else { 1 }, aim)
    :drag(second, aim) => return hands.drag(if second { 2 } else { 1 }, aim).last()
    :lift(second) => hands.lift(if second { 2 } else { 1 })
    :hover(aim) => hands.hover(aim)
    :step(direction) => hands.step(direction)
    :choose(mode) => hands.mode = mode
  }

  none
}

test "however two pointers interleave, a key plucks what was last played there" (
  moves: List<Move>,
) {
  var hands = Hands()
  for move in moves {
    if make(edit hands, move) is some(gesture) {
      expect hands.pluck(gesture.fingering.string).fingering == gesture.fingering
    }

    for string in 1..=7 {
      expect hands.fingers.count((_, it) => is_holding(it, string)) <= 1
    }
  }

  hands.lift_all()
  for string in 1..=7 { expect hands.pluck(string).fingering.contact == :open }
}

test "stepping stops at the last dot" {
  var hands = Hands()
  for _ in 0..20 { hands.step(:toward_nut) }
  expect hands.hovering() == :node(hui_node(13))
  for _ in 0..20 { hands.step(:toward_bridge) }
  expect hands.hovering() == :node(hui_node(1))
}

test "a step from just beside a dot goes on to the next one" {
  var hands = Hands()
  hands.hover(Aim { string: 3, position: 41_800, pointer: :mouse })
  hands.step(:toward_nut)
  expect hands.hovering() == :node(hui_node(8))
}
