// The top of the page.
import ../performer
import ../rules/scores
import ./coach { Coach }
import ./play_button { PlayButton }

pub view Masthead() {
  <header>
    <hgroup>
      <h1>"The Lightest Touch"</h1>
      <p>"Harmonics on the seven-string guqin"</p>
    </hgroup>
    <Coach/>
    <div class="buttons">
      <PlayButton
        piece={:study}
        label="Listen"
        on.click={performer.toggle(:study, scores.study())}
      />
    </div>
  </header>
}
