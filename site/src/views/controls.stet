// The choice of what the left hand does.
import widgets/shortcuts { KeyCaps }
import ../finder
import ../keys
import ../player
import ./prompter { Prompter }

table Hint  | is_for_mouse: Bool | words: Str {
  playing   | true               | "Rest the pointer on the qin, and pluck with the keys 1 to 7. Move it off for open strings."
  marks     | true               | "On the qin, touch a ring lightly, press a disc, or pluck at a diamond."
  piano     | false              | "The arrows choose a note. Escape gives them back to the hand."
  tolerance | false              | "The arrows set the tolerance. Escape gives them back to the hand."
}

pub view Controls() {
  <div class="controls">
    <div class="segmented" role="group" aria-label="Left hand">
      <button
        class="harmonic"
        aria-label="Touch lightly"
        aria-pressed={player.hands.mode == :touch}
        on.click={player.choose_mode(:touch)}
      >
        <span class="swatch"></span>"Touch lightly"<KeyCaps keys="t"/>
      </button>
      <button
        class="pressed"
        aria-label="Press and slide"
        aria-pressed={player.hands.mode == :press}
        on.click={player.choose_mode(:press)}
      >
        <span class="swatch"></span>"Press and slide"<KeyCaps keys="p"/>
      </button>
    </div>
    <Prompter/>
    <label>
      <input
        type="checkbox"
        role="switch"
        checked={player.hands.plucks_on_click}
        on.change={player.set_plucks_on_click(checked)}
      />
      "A click also plucks"
    </label>
    <Hints/>
  </div>
}

view Hints() {
  live shown: Hint = match keys.arrow_owner {
    :hand => if finder.note is none { :playing } else { :marks }
    :piano => :piano
    :tolerance => :tolerance
  }

  <div class="hints" aria-live="polite">
    <p class="hint" class.for-mouse={@shown.is_for_mouse}>{@shown.words}</p>

    // These keep room for the longest, so that the piano doesn't move in the middle of a click.
    for hint in Hint.all {
      <p class="spacer" class.for-mouse={hint.is_for_mouse}>{hint.words}</p>
    }
  </div>
}
