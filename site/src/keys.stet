// The keyboard, which is the player's right hand.
import widgets/shortcuts { Command }
import ./strings
import ./rules/fingering { open_string }
import ./rules/pitch { StringNumber, string_count }
import ./rules/vibration { Gesture }

pub type Action = pluck(StringNumber)

pub const commands: List<Command<Action>> =
  List.filled_by(string_count, index => pluck_command(index + 1))

fn pluck_command(string: StringNumber) -> Command<Action> {
  Command { id: Action.pluck(string), label: "Pluck string {string}", keys: "{string}" }
}

var listener = shortcuts.Listener()

pub fn press(event: KeyEvent) {
  chosen = @listener.press(event, commands) else return
  match chosen {
    // A key that's held down plucks only once.
    :pluck(string) => if not event.repeat {
      strings.play(Gesture { fingering: open_string(string), is_plucked: true })
    }
  }
}
