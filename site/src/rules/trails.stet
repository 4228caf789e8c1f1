// A pointer's way since the page last heard of it. A browser merges the moves that come between two
// frames, or while the page is busy, so one drag may sweep strings that she came to at different
// moments.
import ./hands { Aim, Hands }
import ./pitch { StringNumber }
import ./stamps { Stamp, Stamped }

// Where a pointer was at some moment.
pub data Waypoint { aim: Aim, stamp: Stamp }

// `merged` is empty if the browser doesn't say how the pointer came to the end.
pub data Trail { merged: List<Waypoint>, end: Waypoint }

// Drags a pointer straight to the trail's end, which decides what's heard. Each pluck has the
// moment at which the trail first plucked its string, and all else has the end's.
pub fn Trail.drag(self, edit hands: Hands, id: Int) -> List<Stamped> {
  claim every it in result { it.gesture.speed == :full }

  before = copy hands
  gestures = hands.drag(id, @end.aim)
  does_pluck = gestures.any(gesture => gesture.is_plucked)
  plucked_at = if does_pluck { @moments_of_plucks(before, id) } else { Map<StringNumber, Stamp>() }
  gestures.map(gesture => {
    Stamped { stamp: plucked_at.get(gesture.fingering.string) else @end.stamp, gesture }
  })
}

// When each string would first have been plucked, had the page heard of every move.
fn Trail.moments_of_plucks(self, take hands: Hands, id: Int) -> Map<StringNumber, Stamp> {
  var plucked_at = Map<StringNumber, Stamp>()
  for point in @merged {
    for gesture in hands.drag(id, point.aim) {
      if gesture.is_plucked {
        _ = plucked_at.get_or_insert(gesture.fingering.string, point.stamp)
      }
    }
  }

  plucked_at
}
