// A dialog on why the dots are where they are, and on how to play.
import widgets/dialog { Dialog }
import widgets/shortcuts
import ../keys
import ../rules/places { hui_count, hui_node }
import ./sketch { Sketch }

pub view About(on.close) {
  <Dialog class="about" aria-label="About the qin" on.close={on.close()}>
    <h2>"Why the dots are where they are"</h2>
    <p>
      "A plucked string swings in one loop, in two, in three and in many more, all at once. These are "
      "its harmonics. A light finger stops each one that moves under it, and spares those that have a "
      "node, or still point, there. So a touch at 2/5 leaves only harmonics 5, 10, 15 and so on."
    </p>
    <p>
      "The guqin's thirteen dots, or "
      <i>"hui"</i>
      ", mark such fractions. Here they're measured from the bridge."
    </p>
    <ul class="harmonic">
      for loops in [2, 3, 4, 5, 6, 8] { <Division loops={loops}/> }
    </ul>
    <h2>"Playing"</h2>
    <p>
      "The keys 1 to 7 pluck the strings, and the left hand meets them wherever the pointer rests. "
      "To divide a note that's already ringing, turn off “A click also plucks”, pluck an open string, "
      "and then click it. The strings are drawn in slow motion."
    </p>
    <shortcuts.Sheet commands={keys.left_hand}/>
    <p class="muted">
      "“Dot 7.6” is six tenths of the way from dot 7 to dot 8. Past the last dot, “dot 13.5” is "
      "five tenths of the way to the nut. Before the first, “dot 0.90” is ninety hundredths of the "
      "way from the bridge to dot 1."
    </p>
    <p class="muted">
      "The strings are tuned in pure fifths, and compared with a piano whose A4 is 440 Hz. A cent "
      "is a hundredth of a semitone."
    </p>
    <footer><button on.click={on.close()}>"Close"</button></footer>
  </Dialog>
}

view Division(loops: Int) {
  live dots =
    List.filled_by(hui_count, index => index + 1).filter(hui => hui_node(hui).denominator == loops)

  <li>
    if @dots.first() is some(hui) { <Sketch contact={:node(hui_node(hui))}/> }
    <b>"{loops} loops"</b>
    <small>
      "{if @dots.size == 1 { "dot" } else { "dots" }} {@dots.map(hui => "{hui}").join(", ")}"
    </small>
  </li>
}
