// The line under the qin that shows the current note, and has the button that stops a phrase.
import icons { Icon }
import ../session
import ../rules/writing { color_label, names_label, place_label }

pub view Prompter() {
  <div id="prompter" class="prompter">
    <div class="words">
      if session.current is some(index) and session.notes.get(index) is some(note) {
        <p class="current {note.color().name}">
          <b>{names_label(note)}</b>
          <span>" {color_label(note.fingering)}, {place_label(note.fingering)}"</span>
        </p>
        <p>"Note {index + 1} of {session.notes.size}"</p>
      } else {
        <p>"Record a phrase of your own, or play or practice the one below."</p>
      }
    </div>
    if session.is_under_way {
      <button class="primary small" on.click={session.stop()}>
        <Icon name={icons.square}/>"Stop"
      </button>
    }
  </div>
}
