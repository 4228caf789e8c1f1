// A guqin to play in the browser. The rules are in rules/, the views are in views/, and the files
// beside this one hold the page's state.
import ./keys
import ./speaker { Speaker }
import ./strings
import ./views/controls { Controls }
import ./views/instrument { Instrument }
import ./views/masthead { Masthead }
import ./views/readout { Readout }
import ./views/warning { SoundWarning }
import ./views/ways { Ways }

// Nothing is sounded without being drawn.
claim never uses Speaker.play except [strings.play]

with Speaker = speaker.WebAudio {}

view Page() {
  <main on.keydown={keys.press(event)} on.pointerup={speaker.wake()}>
    <Masthead/>
    <SoundWarning/>
    <Instrument/>
    <Controls/>
    <div class="panels"><Readout/><Ways/></div>
  </main>
}
