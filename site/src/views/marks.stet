// Marks on the qin, for the ways to play the chosen note, the note that Practice waits for, and the
// dots that the lesson asks for.
import ../finder
import ../player
import ../practice
import ../rules/board { Board }
import ../rules/fingering { Fingering }
import ../rules/places { hui_count, hui_node, hui_position }

pub view Marks(board: Board) {
  for way in finder.offered key (way.string, way.contact.color(), way.contact.position() else 0) {
    <Mark board={board} way={way}/>
  }
  if practice.progress?.mark() is some(way) {
    <Mark board={board} way={way} is_awaited/>
  }
  if player.lesson.current is some(task) and task.shows_dots {
    for hui in 1..=hui_count if task.loops == hui_node(hui).denominator {
      x = board.x(hui_position(hui))
      <circle class="beacon harmonic" cx={x.round()} cy={board.dot_y(x)} r="11"/>
    }
  }
}

view Mark(board: Board, way: Fingering, is_awaited: Bool = false) {
  // An open string has no finger on it, so its mark is where the right hand plucks.
  live x = board.x(way.contact.position() else 4_000)

  <g
    class="mark {way.contact.color().class}"
    class.awaited={is_awaited}
    transform="translate({@x.round()} {board.y(way.string, @x).round()})"
  >
    if is_awaited {
      <rect class="frame" x="-11" y="-11" width="22" height="22" rx="5"/>
    }
    match way.contact {
      :open => <path d="M-7 0 L0 -7 L7 0 L0 7 Z"/>
      :pressed(_) => <circle r="4.5"/>
      else => <circle class="ring" r="8.5"/>
    }
  </g>
}
