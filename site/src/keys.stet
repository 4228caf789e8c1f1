// The keyboard. It's the player's right hand, and can hold the left one over a dot.
import browser
import widgets/shortcuts { Command }
import ./player
import ./rules/hands { Direction, Mode }
import ./rules/pitch { StringNumber, string_count }
import ./rules/recording { stamp_of }

pub type Action = pluck(StringNumber) | step(Direction) | choose(Mode) | lift

const plucks: List<Command<Action>> =
  List.filled_by(string_count, index => pluck_command(index + 1))

fn pluck_command(string: StringNumber) -> Command<Action> {
  Command { id: Action.pluck(string), label: "Pluck string {string}", keys: "{string}" }
}

pub const left_hand: List<Command<Action>> = [
  Command { id: Action.choose(:touch), label: "Touch lightly", keys: "t" },
  Command { id: Action.choose(:press), label: "Press and slide", keys: "p" },
  Command { id: Action.step(:toward_nut), label: "Move a dot toward the nut", keys: "left" },
  Command { id: Action.step(:toward_bridge), label: "Move a dot toward the bridge", keys: "right" },
  Command { id: Action.lift, label: "Take the left hand away", keys: "escape" },
]

var listener = shortcuts.Listener()

// With nothing focused, `press` gets a copy of the key's event, which is stamped only once the page
// has come to it. The copy is sent while the original is still under way.
var original: KeyboardEvent? = none

pub fn watch_originals() {
  window.on_keydown(
    event => if (@original?.event_phase else event.none) == event.none { @original = event },
    capture: true,
  )
}

fn time_of(event: KeyEvent) -> F64 {
  // A page test has a clock of its own, which the browser's events don't follow.
  if browser.event_of(event.handle)?.time_stamp != event.time_stamp { return event.time_stamp }
  @original?.time_stamp else event.time_stamp
}

// On some layouts the top row types signs or letters, so its keys count as the digits in their
// places. One that types a string's number is left to pluck that string.
fn with_top_row_digit(event: KeyEvent) -> KeyEvent {
  digit = event.code.strip_prefix("Digit") else return event
  if plucks.any(command => command.keys == event.key) { return event }
  KeyEvent { ..event, key: digit }
}

pub fn press(event: KeyEvent) {
  chosen = @listener.press(with_top_row_digit(event), plucks + left_hand) else return
  match chosen {
    // A key that's held down plucks only once.
    :pluck(string) => if not event.repeat { player.pluck(string, stamp_of(time_of(event))) }
    :step(direction) => player.step(direction)
    :choose(mode) => player.choose_mode(mode)
    :lift => player.lift_all()
  }
}

// The arrows move the left hand, unless a control that needs them has the focus.
pub type ArrowOwner = hand | piano | tolerance

pub var arrow_owner = ArrowOwner.hand

pub fn give_arrows_to(owner: ArrowOwner) { @arrow_owner = owner }

// Such a control keeps them until Escape, which then goes on to take the hand away.
pub fn keep_arrows(event: KeyEvent) {
  if event.key is "ArrowLeft" | "ArrowRight" { event.stop_propagation() }
  if event.key == "Escape" and document.active_element?.as<HTMLElement>() is some(control) {
    control.blur()
  }
}
