// Marks on the strings for the ways to play the chosen note.
import ../finder
import ../rules/board { Board }
import ../rules/fingering { Fingering }

pub view Marks(board: Board) {
  for way in finder.offered key (way.string, way.contact.color(), way.contact.position() else 0) {
    <Mark board={board} way={way}/>
  }
}

// An open string has no finger on it, so its mark is where the right hand plucks.
pub fn mark_x(board: Board, way: Fingering) -> F64 { board.x(way.contact.position() else 4_000) }

view Mark(board: Board, way: Fingering) {
  live x = mark_x(board, way)

  <g
    class="mark {way.contact.color().name}"
    transform="translate({@x.round()} {board.y(way.string, @x).round()})"
  >
    match way.contact {
      :open => <path d="M-7 0 L0 -7 L7 0 L0 7 Z"/>
      :pressed(_) => <circle r="4.5"/>
      else => <circle class="ring" r="8.5"/>
    }
  </g>
}
