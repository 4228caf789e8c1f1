// The choice of what the left hand does.
import widgets/shortcuts { KeyCaps }
import ../finder
import ../player

pub view Controls() {
  <div class="controls">
    <div class="segmented" role="group" aria-label="Left hand">
      <button
        class="harmonic"
        aria-label="Touch lightly"
        aria-pressed={player.hands.mode == :touch}
        on.click={player.choose_mode(:touch)}
      >
        <span class="swatch"></span>"Touch lightly"<KeyCaps keys="t"/>
      </button>
      <button
        class="pressed"
        aria-label="Press and slide"
        aria-pressed={player.hands.mode == :press}
        on.click={player.choose_mode(:press)}
      >
        <span class="swatch"></span>"Press and slide"<KeyCaps keys="p"/>
      </button>
    </div>
    <label>
      <input
        type="checkbox"
        role="switch"
        checked={player.hands.plucks_on_click}
        on.change={player.set_plucks_on_click(checked)}
      />
      "A click also plucks"
    </label>
    <p class="hint">
      if finder.note is none {
        "Rest the pointer on the qin, and pluck with the keys 1 to 7. Move it off for open strings."
      } else {
        "On the qin, touch a ring lightly, press a disc, or pluck at a diamond."
      }
    </p>
  </div>
}
