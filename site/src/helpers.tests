import ./speaker { Speaker }
import ./rules/vibration { Gesture }

pub data SilentSpeaker {}

pub SilentSpeaker is Speaker {
  fn play(self, _gesture: Gesture) {}
}

// All that has been sent to the speaker so far, as in "pluck 3 at 1/2" or "move 3 pressed 0.40".
pub fn heard() -> List<Text> { Speaker.play.calls.map(call => describe(call.args.gesture)) }

fn describe(gesture: Gesture) -> Text {
  contact = match gesture.fingering.contact {
    :open => "open"
    :node(node) => "at {node.label()}"
    :between(_) => "muted"
    :pressed(position) => "pressed {(F64(position) / 84_000.0).to_fixed(2)}"
  }

  "{if gesture.is_plucked { "pluck" } else { "move" }} {gesture.fingering.string} {contact}"
}
