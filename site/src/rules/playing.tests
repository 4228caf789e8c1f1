// Helpers that make phrases for tests, and play them on the strings' model.
import ./cues { at_speed, cues_of }
import ./fingering { Contact, Fingering }
import ./motion { Motion }
import ./phrases { Phrase, PlayedNote }
import ./pitch { StringNumber }
import ./places { Hui, all_nodes, hui_node, hui_position }
import ./speed { Speed }
import ./vibration { Gesture, Vibration }

pub data Step { at: Int, gesture: Gesture }

pub fn touch(hui: Hui) -> Contact { :node(hui_node(hui)) }

pub fn press(hui: Hui) -> Contact { :pressed(hui_position(hui)) }

pub fn pluck(at: Int, string: StringNumber, contact: Contact) -> Step {
  Step { at, gesture: Gesture { fingering: Fingering { string, contact }, is_plucked: true } }
}

pub fn move(at: Int, string: StringNumber, contact: Contact) -> Step {
  Step { at, gesture: Gesture { fingering: Fingering { string, contact }, is_plucked: false } }
}

pub fn phrase_from(steps: [Step]) -> Phrase {
  var phrase = Phrase()
  for step in steps { phrase.add(step.gesture, step.at) }
  phrase
}

// A gesture to generate. It has few strings and places, and gaps on each side of a tenth of a
// second, so that notes often get in one another's way.
pub data Whim { gap: u8, string: u8, kind: u8, place: u8, is_plucked: Bool }

pub fn steps_from(whims: [Whim]) -> List<Step> {
  var steps = List<Step>(), at = 0
  for whim in whims[..min(whims.size, 60)] {
    if not steps.is_empty() { at += [0, 30, 100, 101, 400, 900][whim.gap % 6] }
    string = [1, 4, 6, 2][whim.string % 4]
    hui = [7, 9, 10, 5, 4, 6][whim.place % 6]
    contact: Contact = match whim.kind % 8 {
      0 | 1 => :open
      2 => touch(hui)
      3 => :node(all_nodes[Int(whim.place) % all_nodes.size])
      4 | 5 => press(hui)
      6 => :pressed(hui_position(hui) + Int(whim.place) * 7)
      else => :between(hui_position(hui) + 1500)
    }

    steps.push(
      if whim.is_plucked or contact is :open or steps.is_empty() {
        pluck(at, string, contact)
      } else {
        move(at, string, contact)
      }
    )
  }

  steps
}

// A gesture that reached its string, and the pitch that it left. A move `is_late` if its note had
// already died out, though the string was still moving.
pub data Heard { at: Int, string: StringNumber, is_plucked: Bool, is_late: Bool, pitch: Int? }

pub fn listen_to(notes: [PlayedNote], speed: Speed) -> List<Heard> {
  var motions = List.filled_by(7, index => Motion(index + 1)), heard = List<Heard>(), at = 0
  for cue in at_speed(cues_of(notes), speed) {
    (string, is_plucked) = (cue.gesture.fingering.string, cue.gesture.is_plucked)
    is_late = not is_plucked and not is_ringing(motions[string - 1].vibration)
    if motions[string - 1].play(cue.gesture) {
      pitch = motions[string - 1].vibration.pitch()
      heard.push(Heard { at, string, is_plucked, is_late, pitch })
    }

    at += cue.pause.ms()
    frames = cue.pause.ms().ceil_div(60 * speed.stretch)
    for _ in 0..frames {
      for edit motion in motions { motion.advance(cue.pause.float_seconds() / F64(frames)) }
    }
  }

  heard
}

fn is_ringing(vibration: Vibration) -> Bool {
  vibration.lowest_harmonic() is some(lowest) and vibration.level(lowest) > 0.0
}
