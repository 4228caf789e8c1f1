import ./places { hui_node }

type Move =
  | put_down(Bool, Aim)
  | drag(Bool, Aim)
  | lift(Bool)
  | hover(Aim?)
  | step(Direction)
  | choose(Mode)

// Returns the last gesture that a move makes, by one of two pointers.
fn make(edit hands: Hands, move: Move) -> Gesture? {
  match move {
    :put_down(second, aim) => return hands.put_down(if second { 2 } else { 1 }, aim)
    :drag(second, aim) => return hands.drag(if second { 2 } else { 1 }, aim).last()
    :lift(second) => hands.lift(if second { 2 } else { 1 })
    :hover(aim) => hands.hover(aim)
    :step(direction) => hands.step(direction)
    :choose(mode) => hands.mode = mode
  }

  none
}

test "however two pointers interleave, a key plucks what was last played there" (
  moves: List<Move>,
) {
  var hands = Hands()
  for move in moves {
    if make(edit hands, move) is some(gesture) {
      expect hands.pluck(gesture.fingering.string).fingering == gesture.fingering
    }
  }

  hands.lift_all()
  for string in 1..=7 { expect hands.pluck(string).fingering.contact == :open }
}

// With only three fingers, strings and dots, the fingers often meet.
type Few = Int where 1 <= it <= 3

// A finger comes down if it's up, and otherwise moves or lifts.
data Touch { id: Few, string: Few, hui: Few, mode: Mode, lifts: Bool }

// What an onlooker knows of a finger. It came to its string at the step `since`.
data Seen { id: Int, string: StringNumber, hui: Few, mode: Mode, since: Int }

fn Seen.contact(self) -> Contact {
  if @mode == :touch { :node(hui_node(@hui)) } else { :pressed(hui_position(@hui)) }
}

fn last_to_come(down: [Seen], string: StringNumber) -> Seen? {
  down.filter(it => it.string == string).max_by(it => it.since)
}

test "however three fingers share the strings, the last to come decides, and the rest are silent" (
  touches: [Touch; 30],
) {
  var hands = Hands(), down = List<Seen>()
  for step, touch in touches {
    aim = Aim { string: touch.string, position: hui_position(touch.hui), pointer: :finger }
    before = copy down.first_where(it => it.id == touch.id)
    down.retain(it => it.id != touch.id)
    hands.mode = touch.mode
    match before {
      none => {
        now = Seen {
          id: touch.id,
          string: aim.string,
          hui: touch.hui,
          mode: touch.mode,
          since: step,
        }

        down.push(now)
        expect hands.put_down(touch.id, aim).fingering.contact == now.contact()
      }
      some(_) if touch.lifts => hands.lift(touch.id)
      some(was) => {
        string = if was.mode == :press { was.string } else { aim.string }
        since = if string == was.string { was.since } else { step }
        down.push(Seen { ..was, string, hui: touch.hui, since })
        has_moved = string != was.string or touch.hui != was.hui
        is_heard = not hands.drag(touch.id, aim).is_empty()
        expect is_heard == (has_moved and last_to_come(down, string)?.id == touch.id)
      }
    }

    expect hands.fingers.size == down.size
    for string in 1..=3 {
      expect hands.pluck(string).fingering.contact
        == (last_to_come(down, string)?.contact() else :open)
    }
  }
}

test "stepping stops at the last dot" {
  var hands = Hands()
  for _ in 0..20 { hands.step(:toward_nut) }
  expect hands.hovering() == :node(hui_node(13))
  for _ in 0..20 { hands.step(:toward_bridge) }
  expect hands.hovering() == :node(hui_node(1))
}

test "a step from just beside a dot goes on to the next one" {
  var hands = Hands()
  hands.hover(Aim { string: 3, position: 41_800, pointer: :mouse })
  hands.step(:toward_nut)
  expect hands.hovering() == :node(hui_node(8))
}
