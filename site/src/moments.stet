// Finds out from the browser when she pressed a key or moved a pointer, which may be well before
// the page hears of it.
import browser
import ./rules/hands { Aim }
import ./rules/stamps { Stamp, stamp_of }
import ./rules/trails { Trail, Waypoint }

// With nothing focused, Stet hands the page a copy of a key's event, which is stamped only once the
// page has come to it. So the browser's own is kept, as it passes the window.
var pressed_key: KeyboardEvent? = none

task keep_pressed_key {
  window.on_keydown(event => if not is_delivering_key() { @pressed_key = event }, capture: true)

  // A listener lasts only as long as its task.
  await until false
}

// The copy passes the window too, but is sent while the browser's own is still being delivered.
// That's the only time that an event has a current target.
fn is_delivering_key() -> Bool { @pressed_key?.current_target is not none }

pub fn of_key(event: KeyEvent) -> Stamp {
  // A page test has a clock of its own, which the browser's events don't follow.
  is_simulated = browser.event_of(event.handle)?.time_stamp != event.time_stamp
  if not is_simulated and @pressed_key is some(key) { return stamp_of(key.time_stamp) }
  stamp_of(event.time_stamp)
}

// `aim_of` says where an event is on the qin.
pub fn of_pointer(event: PointerEvent, aim_of: fn(PointerEvent) -> Aim) -> Waypoint {
  Waypoint { aim: aim_of(event), stamp: stamp_of(event.time_stamp) }
}

pub fn of_drag(event: PointerEvent, aim_of: fn(PointerEvent) -> Aim) -> Trail {
  Trail {
    merged: merged_moves(event).map(move => of_pointer(move, aim_of)),
    end: of_pointer(event, aim_of),
  }
}

// Not every browser tells of the moves that it has merged into one, and none does over plain http.
fn merged_moves(event: PointerEvent) -> List<PointerEvent> {
  whole = browser.event_of(event.handle)?.as<browser.PointerEvent>() else return []
  if not whole.supports("getCoalescedEvents") { return [] }
  whole.get_coalesced_events().map(move => PointerEvent {
    ..event,
    x: event.x + move.client_x - event.client_x,
    y: event.y + move.client_y - event.client_y,
    time_stamp: event.time_stamp + move.time_stamp - whole.time_stamp,
  })
}
