// The top of the page.
import icons { Icon }
import ../session
import ./about { About }
import ./coach { Coach }
import ./play_button { PlayButton }

pub view Masthead() {
  var shows_about = false

  <header>
    <hgroup>
      <h1>"The Lightest Touch"</h1>
      <p>"Harmonics on the seven-string guqin"</p>
    </hgroup>
    <Coach/>
    <div class="buttons">
      <PlayButton piece={:listen} label="Listen" on.click={session.toggle_listen()}/>
      <button class="icon" aria-label="About" title="About" on.click={@shows_about = true}>
        <Icon name={icons.info}/>
      </button>
    </div>
  </header>
  if @shows_about { <About on.close={@shows_about = false}/> }
}
