// The qin, with its strings in motion.
import ../moments
import ../player
import ../strings
import ../rules/board { Board, board_for }
import ../rules/fingering { Fingering }
import ../rules/hands { Aim }
import ../rules/motion { Motion }
import ../rules/pitch { StringNumber, pitch_name }
import ./body { Body }
import ./fingers { Fingertip, LeftHand }
import ./marks { Marks }

pub view Instrument() {
  var board = board_for(Window.size().0)

  task fit_window {
    loop {
      await Window.wait_for(["resize"])
      @board = board_for(Window.size().0)
    }
  }

  fn aim_of(event: PointerEvent) -> Aim {
    (x, y) = @board.lay_flat(event.x / event.width, event.y / event.height)
    @board.aim(x, y, if event.touch { :finger } else { :mouse })
  }

  fn put_down(event: PointerEvent) {
    // The other buttons open a menu, which would swallow the release.
    if event.button == 0 and not event.ctrl {
      player.put_down(event.id, moments.of_pointer(event, aim_of))
    }
  }

  fn follow(event: PointerEvent) {
    if not event.touch { player.hover(aim_of(event)) }
    player.drag(event.id, moments.of_drag(event, aim_of))
  }

  // The body is a drawing of its own, so that the browser needn't repaint it with each frame.
  <div class="instrument {@board.name}">
    <svg class="body" viewBox={@board.view_box()} aria-hidden="true">
      <g transform={@board.transform()}><Body board={@board}/></g>
    </svg>
    <svg
      id="qin"
      viewBox={@board.view_box()}
      role="img"
      aria-label="The qin. The keys 1 to 7 pluck it, and the left and right arrows choose a dot."
      on.pointerdown={put_down(event)}
      on.pointermove={follow(event)}
      on.pointerup={player.lift(event.id)}
      on.pointercancel={player.lift(event.id)}
      on.lostpointercapture={player.lift(event.id)}
      on.pointerleave={player.hover(none)}
    >
      <g transform={@board.transform()}>
        for motion in strings.motions key motion.vibration.string {
          <PlayedString board={@board} motion={motion}/>
        }
        <Marks board={@board}/>
        <LeftHand board={@board}/>
      </g>
    </svg>
  </div>
}

view PlayedString(board: Board, motion: Motion) {
  live string = motion.vibration.string
  live paths = board.string_paths(motion)
  live thickness = 2.3 - 0.19 * F64(@string)
  live opacity = min(1.0, motion.widest_swing() * 4.0)

  <g class="string {motion.color().class}" class.moving={motion.is_moving()} data-string={@string}>
    <path class="loops" d={@paths.loops} opacity={@opacity}/>
    <path class="wave" d={@paths.wave} stroke-width={@thickness}/>
    <path class="still" d={@paths.still} stroke-width={@thickness}/>
    <Fingertip
      board={board}
      fingering={Fingering { string: @string, contact: motion.contact }}
      opacity={@opacity}
    />
    <Key board={board} string={@string}/>
  </g>
}

// The key that plucks a string, and the note that it would give with the left hand where it is.
view Key(board: Board, string: StringNumber) {
  live fingering = player.hands.fingering_of(string)
  live y = board.y(string, board.bridge_x)

  <rect class="key" x={board.bridge_x + 12.0} y={@y - 10.0} width="20" height="20" rx="5"/>
  <text class="key-name" x={board.bridge_x + 22.0} y={@y}>"{string}"</text>
  <text class="key-pitch {@fingering.contact.color().class}" x={board.bridge_x + 51.0} y={@y}>
    {pitch_name(@fingering.pitch())}
  </text>
}
