// Turns what the pointers and the keys do into gestures on the strings.
import ./fingering { Contact, Fingering, Pointer, is_light_touch, light_touch }
import ./pitch { StringNumber }
import ./places { Position, hui_count, hui_position, string_length }
import ./vibration { Gesture }
import ./ways { left_hand_limit }

pub type Mode = touch | press

// The string that's nearest a pointer, where along it the pointer is, and what kind it is.
pub data Aim { string: StringNumber, position: Position, pointer: Pointer }

pub type Direction = toward_bridge | toward_nut

// `fingers` has each pointer that's down, by its id, in the order that they came to their strings.
// One whose contact is open is plucking.
// `poised` is where the left hand hovers, ready to meet whichever string is plucked next.
pub type Hands {
  pub mode: Mode = :touch,
  pub plucks_on_click: Bool = true,
  pub readonly fingers: Map<Int, Fingering> = Map(),
  poised: Aim? = none,
}

pub fn Hands.new() -> Hands { Hands {} }

// What a hand does where it's aimed. The first tenth of a string is for plucking, as is the nut.
spec fn is_made_at(contact: Contact, aim: Aim, mode: Mode) -> Bool {
  if aim.position * 10 < string_length or aim.position == string_length { return contact == :open }
  match mode {
    :touch => is_light_touch(contact, aim.position, aim.pointer)
    :press => contact == :pressed(aim.position)
  }
}

// A finger that's dragged goes on touching, pressing or plucking, as it began.
spec fn is_dragged_to(contact: Contact, aim: Aim, before: Contact) -> Bool {
  position = max(aim.position, string_length / 10)
  match before {
    :open => contact == :open
    :node(_) | :between(_) => is_light_touch(contact, position, aim.pointer)
    :pressed(_) => contact == :pressed(position)
  }
}

// Whatever one pointer does, every other finger stays down, just where it was, and keeps its turn.
spec fn keeps_others(now: Hands, before: Hands, id: Int) -> Bool {
  (every other: Int {
    other == id or now.fingers.get(other) == before.fingers.get(other)
  })
    and every a: Int {
      every b: Int {
        a == id or b == id or came_before(now, a, b) == came_before(before, a, b)
      }
    }
}

spec fn came_before(hands: Hands, first: Int, second: Int) -> Bool {
  hands.fingers.position(first) is some(earlier)
    and hands.fingers.position(second) is some(later)
    and earlier < later
}

// Nothing sounds the open string while a finger of the left hand is on it.
spec fn respects_fingers(gesture: Gesture, hands: Hands) -> Bool {
  gesture.fingering.contact != :open
    or every _, finger in hands.fingers { not is_holding(finger, gesture.fingering.string) }
}

fn Hands.contact_at(self, aim: Aim) -> Contact {
  if not (left_hand_limit <= aim.position < string_length) { return :open }
  match @mode {
    :touch => light_touch(aim.position, aim.pointer)
    :press => :pressed(aim.position)
  }
}

// A hand that has come down on one string leaves the others open.
pub fn Hands.hovering(self) -> Contact {
  claim if @poised is some(aim) and @fingers.is_empty() {
    is_made_at(result, aim, @mode)
  } else {
    result == :open
  }

  if @poised is some(aim) and @fingers.is_empty() { @contact_at(aim) } else { :open }
}

// Of the left hand's fingers on a string, the one that came last decides, and the others wait.
fn Hands.decider(self, string: StringNumber) -> Int? {
  claim match result {
    none => every _, finger in @fingers { not is_holding(finger, string) }
    some(id) => @fingers.get(id) is some(finger)
      and is_holding(finger, string)
      and every other_id, other in @fingers {
        not (is_holding(other, string) and came_before(self, id, other_id))
      }
  }

  @fingers.entry_list().last_where(entry => is_holding(entry.value, string))?.key
}

// What a string would sound as, if it were plucked now.
pub fn Hands.fingering_of(self, string: StringNumber) -> Fingering {
  if @decider(string) is some(id) { return @fingers[id] }
  Fingering { string, contact: @hovering() }
}

fn is_holding(finger: Fingering, string: StringNumber) -> Bool {
  // The claims on Hands use this too, so it's stated a second way.
  claim result == (finger.string == string and finger.contact.position() is not none)

  finger.string == string and finger.contact != :open
}

pub fn Hands.pluck(self, string: StringNumber) -> Gesture {
  // It meets the finger that decides that string, or else the hovering hand.
  claim result.is_plucked and result.fingering.string == string
  claim if @decider(string) is some(id) { @fingers.get(id) == result.fingering }
  claim respects_fingers(result, self)
  claim if every _, finger in @fingers { not is_holding(finger, string) } {
    result.fingering.contact == @hovering()
  }

  Gesture { fingering: @fingering_of(string), is_plucked: true }
}

pub fn Hands.hover(edit self, aim: Aim?) {
  claim identical(self, Hands { ..old self, poised: aim })

  @poised = aim
}

// Moves the hovering hand to the next dot. It starts from the middle one.
pub fn Hands.step(edit self, direction: Direction) {
  dots = List.filled_by(hui_count, index => hui_position(index + 1))
  next = match (@hovering().position(), direction) {
    (none, _) => some(hui_position(7))
    (some(from), :toward_nut) => dots.first_where(dot => dot > from)
    (some(from), :toward_bridge) => dots.last_where(dot => dot < from)
  }

  if next is some(position) { @poised = Aim { string: 1, position, pointer: :mouse } }
}

pub fn Hands.put_down(edit self, id: Int, aim: Aim) -> Gesture {
  claim keeps_others(self, old self, id)
  claim respects_fingers(result, self)
  claim @fingers.get(id) is some(finger)
    and finger.string == aim.string
    and is_made_at(finger.contact, aim, old @mode)
    and result
      == if finger.contact == :open {
        @pluck(aim.string)
      } else {
        Gesture { fingering: finger, is_plucked: @plucks_on_click }
      }

  // The finger that has just come decides.
  claim @fingers[id].contact == :open or @decider(aim.string) == id

  @arrive(id, Fingering { string: aim.string, contact: @contact_at(aim) })
}

pub fn Hands.drag(edit self, id: Int, aim: Aim) -> List<Gesture> {
  claim keeps_others(self, old self, id)
  claim every gesture in result { respects_fingers(gesture, self) }
  claim every gesture in result { gesture.speed == :full }
  claim match (old @fingers).get(id) {
    none => result.is_empty() and identical(self, old self)
    some(before) => @fingers.get(id) is some(finger)
      and is_dragged_to(finger.contact, aim, before.contact)
      and finger.string == (if before.contact is :pressed(_) { before.string } else { aim.string })
  }

  // A finger keeps its turn along its own string, and decides one that it moves to.
  claim if (old @fingers).get(id) is some(before) {
    if @fingers[id].string == before.string {
      @fingers.keys() == (old @fingers).keys()
    } else {
      before.contact == :open or @decider(aim.string) == id
    }
  }

  // Each move is heard, unless the finger is waiting.
  claim if @fingers.get(id) is some(finger) {
    result.is_empty()
      == ((old @fingers).get(id) == finger
        or (finger.contact != :open and @decider(finger.string) != id))
  }

  // All that's heard of the left hand is where it now is.
  claim if @fingers.get(id) is some(finger) and finger.contact != :open {
    (every gesture in result { gesture.fingering.contact == finger.contact })
      and (result.is_empty() or result[result.size - 1].fingering == finger)
  }

  // A slide never plucks, and with plucking turned off, nor does any move of the left hand.
  claim if (old @fingers).get(id) is some(before)
      and (before.contact is :pressed(_)
        or (before.contact != :open and not old @plucks_on_click)) {
    every gesture in result { not gesture.is_plucked }
  }

  held = copy (@fingers.get(id) else return [])
  position = max(aim.position, left_hand_limit)
  contact: Contact = match held.contact {
    :open => :open
    :node(_) | :between(_) => light_touch(position, aim.pointer)
    :pressed(_) => :pressed(position)
  }

  // A pressing finger stays on its string, so that a slide or a vibrato needn't be straight.
  if held.string == aim.string or contact is :pressed(_) {
    if contact == held.contact { return [] }
    moved = Fingering { ..held, contact }
    @fingers[id] = moved
    if @decider(held.string) != id { return [] }
    return [Gesture { fingering: moved, is_plucked: contact is :node(_) and @plucks_on_click }]
  }

  // A quick sweep can pass several strings between one event and the next.
  var gestures = List<Gesture>(), string: Int = held.string
  while string != aim.string {
    invariant contact == :open or string == held.string or @decider(string) == id
    invariant contact == :open or every gesture in gestures {
      gesture.fingering.contact == contact and gesture.is_plucked == @plucks_on_click
    }

    string += if string < aim.string { 1 } else { -1 }
    gestures.push(@arrive(id, Fingering { string, contact }))
  }

  gestures
}

// Puts a finger on a string, after all those that are already there.
fn Hands.arrive(edit self, id: Int, finger: Fingering) -> Gesture {
  @lift(id)
  @fingers[id] = finger
  if finger.contact == :open { return @pluck(finger.string) }
  Gesture { fingering: finger, is_plucked: @plucks_on_click }
}

// The note rings on, so that a quick click is enough to play it.
pub fn Hands.lift(edit self, id: Int) {
  claim not @fingers.has(id) and keeps_others(self, old self, id)

  @fingers.retain((other_id, _) => other_id != id)
}

pub fn Hands.lift_all(edit self) {
  @fingers = Map()
  @poised = none
}
