// The top of the page.
import icons { Icon }
import ../performer
import ../rules/cues { cues_of }
import ../rules/study { study }
import ./about { About }
import ./coach { Coach }
import ./play_button { PlayButton }

pub view Masthead() {
  var shows_about = false

  <header>
    <hgroup>
      <h1>"The Lightest Touch"</h1>
      <p>"Harmonics on the seven-string guqin"</p>
    </hgroup>
    <Coach/>
    <div class="buttons">
      <PlayButton
        piece={:study}
        label="Listen"
        on.click={performer.toggle(:study, cues_of(study.notes, last_pause: 0s))}
      />
      <button class="icon" aria-label="About" title="About" on.click={@shows_about = true}>
        <Icon name={icons.info}/>
      </button>
    </div>
  </header>
  if @shows_about { <About on.close={@shows_about = false}/> }
}
