// A guqin to play in the browser. The rules are in rules/, the views are in views/, and the files
// beside this one hold the page's state.
import ./keys
import ./speaker { Speaker }
import ./strings
import ./views/controls { Controls }
import ./views/instrument { Instrument }
import ./views/masthead { Masthead }
import ./views/readout { Readout }
import ./views/ways { Ways }

// Nothing is sounded without being drawn.
claim never uses Speaker.play except [strings.play]

with Speaker = speaker.WebAudio {}

view Page() {
  <main on.keydown={keys.press(event)} on.pointerup={speaker.wake()}>
    <Masthead/>
    if speaker.is_unavailable {
      <p class="alert warning" role="alert">
        "The sound couldn't start. It needs a recent browser, an address that begins with https, "
        "and a connection. The next note will try again."
      </p>
    }
    <Instrument/>
    <Controls/>
    <div class="panels"><Readout/><Ways/></div>
  </main>
}
