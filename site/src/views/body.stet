// The parts of the qin that never move: its lacquered body, its bridge and nut, and its dots.
import ../rules/board { Board, middle_y }
import ../rules/places { hui_count, hui_node, hui_position }

pub view Body(board: Board) {
  live outline = board.body_path()

  <defs>
    <linearGradient id="lacquer" x1="0" y1="0" x2="0" y2="1">
      <stop offset="0" stop-color="#140c0a"/>
      <stop offset="0.16" stop-color="#3a211a"/>
      <stop offset="0.5" stop-color="#22130f"/>
      <stop offset="1" stop-color="#0d0807"/>
    </linearGradient>
    // Old lacquer wears through in clouds to the red beneath.
    <filter id="wear" x="0" y="0" width="1" height="1">
      <feTurbulence type="fractalNoise" baseFrequency="0.005 0.022" numOctaves="4" seed="11"/>
      <feColorMatrix values="0 0 0 0 0.3  0 0 0 0 0.035  0 0 0 0 0.012  1.5 0 0 0 -0.7"/>
      <feComposite in2="SourceGraphic" operator="in"/>
    </filter>
  </defs>
  <path class="lacquer" d={@outline} fill="url(#lacquer)"/>
  <path d={@outline} filter="url(#wear)"/>
  <rect
    class="rosewood dark"
    x={board.bridge_x}
    y={middle_y - 118.0}
    width="34"
    height="236"
    rx="5"
  />
  <rect
    class="rosewood"
    x={board.bridge_x - 1.0}
    y={middle_y - 112.0}
    width="11"
    height="224"
    rx="4"
  />
  <rect class="rosewood" x={board.nut_x - 11.0} y={middle_y - 82.0} width="12" height="164" rx="5"/>
  <text class="legend" x={board.x(hui_position(1)) + 30.0} y="10">"dot"</text>
  <text class="legend" x={board.x(hui_position(1)) + 30.0} y="26">"fraction"</text>
  for hui in 1..=hui_count {
    x = board.x(hui_position(hui))
    <line class="guide" x1={x} x2={x} y1={board.dot_y(x)} y2={board.y(7, x) + 8.0}/>

    // The middle dot is the largest, and they shrink toward each end.
    <circle class="hui" cx={x} cy={board.dot_y(x)} r={6.4 - 0.45 * F64((hui - 7).abs())}/>
    <text class="hui-number" x={x} y="10">"{hui}"</text>
    <text class="hui-fraction" x={x} y="26">{hui_node(hui).label()}</text>
  }
}
