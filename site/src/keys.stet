// The keyboard. It's the player's right hand, and can hold the left one over a dot.
import browser
import widgets/shortcuts { Command }
import ./moments
import ./player
import ./rules/hands { Direction, Mode }
import ./rules/pitch { StringNumber, string_count }

pub type Action = pluck(StringNumber) | step(Direction) | choose(Mode) | lift

const plucks: List<Command<Action>> =
  List.filled_by(string_count, index => pluck_command(index + 1))

fn pluck_command(string: StringNumber) -> Command<Action> {
  Command { id: Action.pluck(string), label: "Pluck string {string}", keys: "{string}" }
}

pub const left_hand: List<Command<Action>> = [
  Command { id: Action.choose(:touch), label: "Touch lightly", keys: "t" },
  Command { id: Action.choose(:press), label: "Press and slide", keys: "p" },
  Command { id: Action.step(:toward_nut), label: "Move a dot toward the nut", keys: "left" },
  Command { id: Action.step(:toward_bridge), label: "Move a dot toward the bridge", keys: "right" },
  Command { id: Action.lift, label: "Take the left hand away", keys: "escape" },
]

var listener = shortcuts.Listener()

// On some layouts the top row types signs or letters, so its keys count as the digits in their
// places. One that types a string's number is left to pluck that string.
fn with_top_row_digit(event: KeyEvent) -> KeyEvent {
  digit = event.code.strip_prefix("Digit") else return event
  if plucks.any(command => command.keys == event.key) { return event }
  KeyEvent { ..event, key: digit }
}

pub fn press(event: KeyEvent) {
  chosen = @listener.press(with_top_row_digit(event), plucks + left_hand) else return
  match chosen {
    // A key that's held down plucks only once.
    :pluck(string) => if not event.repeat { player.pluck(string, moments.of_key(event)) }
    :step(direction) => player.step(direction)
    :choose(mode) => player.choose_mode(mode)
    :lift => player.lift_all()
  }
}

// The arrows move the left hand, unless a control that needs them has the focus.
pub type ArrowOwner = hand | piano | tolerance

pub var arrow_owner = ArrowOwner.hand

pub fn give_arrows_to(owner: ArrowOwner) { @arrow_owner = owner }

// Such a control keeps them until Escape, which then goes on to take the hand away.
pub fn keep_arrows(event: KeyEvent) {
  if event.key is "ArrowLeft" | "ArrowRight" { event.stop_propagation() }
  if event.key == "Escape" and document.active_element?.as<HTMLElement>() is some(control) {
    control.blur()
  }
}
