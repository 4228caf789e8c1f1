// The left hand, as it's drawn on the strings.
import ../player
import ../rules/board { Board }
import ../rules/fingering { Fingering }
import ../rules/pitch { string_count }
import ../rules/words { place_on_qin }

pub view LeftHand(board: Board) {
  live contact = player.hands.hovering()

  if @contact.position() is some(position) {
    x = board.x(position)
    <g class="hovering {@contact.color().class}">
      <line x1={x} x2={x} y1={board.dot_y(x)} y2={board.y(string_count, x) + 8.0}/>
      for string in 1..=string_count { <circle cx={x} cy={board.y(string, x)} r="4"/> }
      <Place board={board} x={x} name={place_on_qin(@contact)}/>
    </g>
  }
  for pointer, finger in player.hands.fingers key pointer {
    position = finger.contact.position() else continue
    <g class="held {finger.contact.color().class}">
      <Fingertip board={board} fingering={finger} opacity={1.0}/>
      <Place board={board} x={board.x(position)} name={place_on_qin(finger.contact)}/>
    </g>
  }
}

// A light touch is a ring, and a press is a disc.
pub view Fingertip(board: Board, fingering: Fingering, opacity: F64) {
  if fingering.contact.position() is some(position) {
    x = board.x(position)
    <circle
      class="fingertip"
      class.solid={fingering.contact is :pressed(_)}
      cx={x}
      cy={board.y(fingering.string, x)}
      r="8"
      opacity={opacity}
    />
  }
}

view Place(board: Board, x: F64, name: Str) {
  <text class="place" x={max(x, board.nut_x + 44.0)} y={board.y(string_count, x) + 20.0}>
    {name}
  </text>
}
