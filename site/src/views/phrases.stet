// The panel in which to record a phrase, or choose one to read, recolor, play and practice.
import ./staff { Staff }

pub view Phrases() {
  <section class="panel phrases" aria-label="Phrases"><Staff/></section>
}
