import ./places { Hui, hui_position }

fn at(ms: Int, string: StringNumber, hui: Hui) -> Waypoint {
  Waypoint { aim: Aim { string, position: hui_position(hui), pointer: :mouse }, stamp: Stamp(ms) }
}

// The string and the moment of each gesture, for a pointer that came down on string 2 at dot 7.
fn dragged(trail: Trail, is_pressing: Bool = false) -> List<(Int, Int)> {
  var hands = Hands()
  if is_pressing { hands.mode = :press }
  _ = hands.put_down(1, at(0, 2, 7).aim)
  trail.drag(edit hands, 1).map(it => (Int(it.gesture.fingering.string), Int(it.stamp)))
}

test "each string of a sweep has the moment at which she first came to it" {
  merged: List<Waypoint> = [at(10, 3, 7), at(20, 2, 7), at(30, 5, 7), at(40, 6, 7), at(50, 5, 7)]
  expect dragged(Trail { merged, end: at(50, 5, 7) }) == [(3, 10), (4, 30), (5, 30)]
}

test "with no merged moves, a sweep's strings share a moment" {
  expect dragged(Trail { merged: [], end: at(50, 4, 7) }) == [(3, 50), (4, 50)]
}

test "along one string, a touch has the moment of its first new dot, and a slide of its end" {
  trail = Trail { merged: [at(10, 2, 7), at(20, 2, 8), at(30, 2, 9)], end: at(30, 2, 9) }
  expect dragged(trail) == [(2, 20)]
  expect dragged(trail, is_pressing: true) == [(2, 30)]
}

test "a trail plays what a drag to its end does, and leaves the hands as that would" (
  start: Aim,
  merged: List<Aim>,
  end: Aim,
) {
  var hands = Hands()
  hands.mode = each(:touch, :press)
  hands.plucks_on_click = each(false, true)
  _ = hands.put_down(1, start)
  var direct = copy hands
  trail = Trail {
    merged: merged.map(aim => Waypoint { aim, stamp: Stamp(1) }),
    end: Waypoint { aim: end, stamp: Stamp(2) },
  }

  expect trail.drag(edit hands, 1).map(it => it.gesture) == direct.drag(1, end)
  expect hands == direct
}
