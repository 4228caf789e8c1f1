// The panel in which to record a phrase, or choose one to read, recolor, play and practice.
import icons { Icon }
import ../session
import ./staff { Staff }

pub view Phrases() {
  <section class="panel phrases" aria-label="Phrases">
    <header>
      <div class="group">
        <button class="small" on.click={session.play()}><Icon name={icons.play}/>"Play"</button>
      </div>
    </header>
    <Staff/>
  </section>
}
