// Turns what the pointers and the keys do into gestures on the strings.
import ./fingering { Contact, Fingering, Pointer, is_light_touch, light_touch }
import ./pitch { StringNumber }
import ./places { Position, hui_count, hui_position, string_length }
import ./vibration { Gesture }
import ./ways { left_hand_limit }

pub type Mode = touch | press

// The string that's nearest a pointer, where along it the pointer is, and what kind it is.
pub data Aim { string: StringNumber, position: Position, pointer: Pointer }

pub type Direction = toward_bridge | toward_nut

// `fingers` has each pointer that's down, by its id. One whose contact is open is plucking.
// `poised` is where the left hand hovers, ready to meet whichever string is plucked next.
pub type Hands {
  pub mode: Mode = :touch,
  pub plucks_on_click: Bool = true,
  pub readonly fingers: Map<Int, Fingering> = Map(),
  poised: Aim? = none,
}
  // A string never has two fingers of the left hand on it.
  claim every id, finger in @fingers {
    every other_id, other in @fingers {
      id == other_id or finger.contact == :open or not is_holding(other, finger.string)
    }
  }

pub fn Hands.new() -> Hands { Hands {} }

// What a hand does where it's aimed. The first tenth of a string is for plucking, as is the nut.
spec fn is_made_at(contact: Contact, aim: Aim, mode: Mode) -> Bool {
  if aim.position * 10 < string_length or aim.position == string_length { return contact == :open }
  match mode {
    :touch => is_light_touch(contact, aim.position, aim.pointer)
    :press => contact == :pressed(aim.position)
  }
}

// A finger that's dragged goes on touching, pressing or plucking, as it began.
spec fn is_dragged_to(contact: Contact, aim: Aim, before: Contact) -> Bool {
  position = max(aim.position, string_length / 10)
  match before {
    :open => contact == :open
    :node(_) | :between(_) => is_light_touch(contact, position, aim.pointer)
    :pressed(_) => contact == :pressed(position)
  }
}

// Whatever one pointer does, every other finger stays down, just where it was.
spec fn keeps_others(now: Hands, before: Hands, id: Int) -> Bool {
  every other: Int {
    other == id or now.fingers.get(other) == before.fingers.get(other)
  }
}

fn Hands.contact_at(self, aim: Aim) -> Contact {
  if not (left_hand_limit <= aim.position < string_length) { return :open }
  match @mode {
    :touch => light_touch(aim.position, aim.pointer)
    :press => :pressed(aim.position)
  }
}

// A hand that has come down on one string leaves the others open.
pub fn Hands.hovering(self) -> Contact {
  claim if @poised is some(aim) and @fingers.is_empty() {
    is_made_at(result, aim, @mode)
  } else {
    result == :open
  }

  if @poised is some(aim) and @fingers.is_empty() { @contact_at(aim) } else { :open }
}

// What a string would sound as, if it were plucked now.
pub fn Hands.fingering_of(self, string: StringNumber) -> Fingering {
  for _, finger in @fingers {
    if is_holding(finger, string) { return finger }
  }

  Fingering { string, contact: @hovering() }
}

fn is_holding(finger: Fingering, string: StringNumber) -> Bool {
  // The claims on Hands use this too, so it's stated a second way.
  claim result == (finger.string == string and finger.contact.position() is not none)

  finger.string == string and finger.contact != :open
}

pub fn Hands.pluck(self, string: StringNumber) -> Gesture {
  // It meets the finger that's on that string, or else the hovering hand.
  claim result.is_plucked and result.fingering.string == string
  claim every _, finger in @fingers {
    if is_holding(finger, string) { result.fingering == finger }
  }

  claim if every _, finger in @fingers { not is_holding(finger, string) } {
    result.fingering.contact == @hovering()
  }

  Gesture { fingering: @fingering_of(string), is_plucked: true }
}

pub fn Hands.hover(edit self, aim: Aim?) {
  claim identical(self, Hands { ..old self, poised: aim })

  @poised = aim
}

// Moves the hovering hand to the next dot. It starts from the middle one.
pub fn Hands.step(edit self, direction: Direction) {
  dots = List.filled_by(hui_count, index => hui_position(index + 1))
  next = match (@hovering().position(), direction) {
    (none, _) => some(hui_position(7))
    (some(from), :toward_nut) => dots.first_where(dot => dot > from)
    (some(from), :toward_bridge) => dots.last_where(dot => dot < from)
  }

  if next is some(position) { @poised = Aim { string: 1, position, pointer: :mouse } }
}

pub fn Hands.put_down(edit self, id: Int, aim: Aim) -> Gesture {
  claim keeps_others(self, old self, id)
  claim @fingers.get(id) is some(finger)
    and finger.string == aim.string
    and is_made_at(finger.contact, aim, old @mode)
    and result
      == if finger.contact == :open {
        @pluck(aim.string)
      } else {
        Gesture { fingering: finger, is_plucked: @plucks_on_click }
      }

  @place(id, Fingering { string: aim.string, contact: @contact_at(aim) }, is_new_note: true)
}

pub fn Hands.drag(edit self, id: Int, aim: Aim) -> List<Gesture> {
  claim keeps_others(self, old self, id)
  claim match (old @fingers).get(id) {
    none => result.is_empty() and identical(self, old self)
    some(before) => @fingers.get(id) is some(finger)
      and is_dragged_to(finger.contact, aim, before.contact)
      and finger.string == (if before.contact is :pressed(_) { before.string } else { aim.string })
  }

  // Each move is heard, and all that's heard of the left hand is where it now is.
  claim result.is_empty() == (@fingers.get(id) == (old @fingers).get(id))
  claim if @fingers.get(id) is some(finger) and finger.contact != :open {
    (every gesture in result { gesture.fingering.contact == finger.contact })
      and (result.is_empty() or result[result.size - 1].fingering == finger)
  }

  // A slide never plucks, and with plucking turned off, nor does any move of the left hand.
  claim if (old @fingers).get(id) is some(before)
      and (before.contact is :pressed(_)
        or (before.contact != :open and not old @plucks_on_click)) {
    every gesture in result { not gesture.is_plucked }
  }

  held = copy (@fingers.get(id) else return [])
  position = max(aim.position, left_hand_limit)
  contact: Contact = match held.contact {
    :open => :open
    :node(_) | :between(_) => light_touch(position, aim.pointer)
    :pressed(_) => :pressed(position)
  }

  // A pressing finger stays on its string, so that a slide or a vibrato needn't be straight.
  if held.string == aim.string or contact is :pressed(_) {
    if contact == held.contact { return [] }
    return [@place(id, Fingering { ..held, contact }, is_new_note: contact is :node(_))]
  }

  // A quick sweep can pass several strings between one event and the next.
  var gestures = List<Gesture>(), string: Int = held.string
  while string != aim.string {
    invariant contact == :open or every gesture in gestures {
      gesture.fingering.contact == contact and gesture.is_plucked == @plucks_on_click
    }

    string += if string < aim.string { 1 } else { -1 }
    gestures.push(@place(id, Fingering { string, contact }, is_new_note: true))
  }

  gestures
}

fn Hands.place(edit self, id: Int, finger: Fingering, is_new_note: Bool) -> Gesture {
  @fingers[id] = finger
  if finger.contact == :open { return @pluck(finger.string) }

  // The newest finger on a string takes it over.
  @fingers.retain((other_id, other) => other_id == id or not is_holding(other, finger.string))
  Gesture { fingering: finger, is_plucked: is_new_note and @plucks_on_click }
}

// The note rings on, so that a quick click is enough to play it.
pub fn Hands.lift(edit self, id: Int) {
  claim every other: Int {
    @fingers.get(other) == if other == id { none } else { (old @fingers).get(other) }
  }

  @fingers.retain((other_id, _) => other_id != id)
}

pub fn Hands.lift_all(edit self) {
  @fingers = Map()
  @poised = none
}
