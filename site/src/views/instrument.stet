// The qin, with its strings in motion.
import ../strings
import ../rules/board { Board, board_width }
import ../rules/motion { Motion }
import ../rules/pitch { open_pitch, pitch_name }
import ./body { Body }

pub view Instrument() {
  live board = Board.flat

  // The body is a drawing of its own, so that the browser needn't repaint it with each frame.
  <div class="instrument">
    <svg class="body" viewBox="0 0 {@board.length} {board_width}" aria-hidden="true">
      <Body board={@board}/>
    </svg>
    <svg id="qin" viewBox="0 0 {@board.length} {board_width}" role="img" aria-label="The qin">
      for motion in strings.motions key motion.vibration.string {
        <PlayedString board={@board} motion={motion}/>
      }
    </svg>
  </div>
}

view PlayedString(board: Board, motion: Motion) {
  live string = motion.vibration.string
  live paths = board.string_paths(motion)
  live y = board.y(@string, board.bridge_x)

  <g
    class="string {motion.contact.color().name}"
    class.moving={motion.is_moving()}
    data-string={@string}
  >
    <path class="loops" d={@paths.loops} opacity={min(1.0, motion.widest_swing() * 4.0)}/>
    <path class="wave" d={@paths.wave} stroke-width={2.3 - 0.19 * F64(@string)}/>
    <rect class="key" x={board.bridge_x + 12.0} y={@y - 10.0} width="20" height="20" rx="5"/>
    <text class="key-name" x={board.bridge_x + 22.0} y={@y}>"{@string}"</text>
    <text class="open-name" x={board.bridge_x + 52.0} y={@y}>
      {pitch_name(open_pitch(@string))}
    </text>
  </g>
}
