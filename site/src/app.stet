// A guqin to play in the browser. The rules are in rules/, the views are in views/, and the files
// beside this one hold the page's state.
import browser
import widgets/dialog
import ./finder
import ./keys
import ./library
import ./playback
import ./player
import ./practice
import ./recorder
import ./session
import ./sheet
import ./speaker { Speaker }
import ./strings
import ./views/controls { Controls }
import ./views/editing
import ./views/instrument { Instrument }
import ./views/masthead { Masthead }
import ./views/phrases { Phrases }
import ./views/readout { Readout }
import ./views/warning { SoundWarning }
import ./views/ways { Ways }

// Nothing is sounded without being drawn.
claim never uses Speaker.play except [strings.sound]

// A phrase is deleted only where she's asked first.
claim never uses library.delete except [editing.ask_to_delete]

// Recording and Practice hear only what comes from her hands.
claim never uses session.hear except [player.play]
claim never uses recorder.hear except [session.hear]
claim never uses practice.hear except [session.hear]

// A choice is changed only by the session, which first ends what went by the old one.
claim never uses sheet.choose except [session.choose_phrase]
claim never uses sheet.choose_coloring except [session.choose_coloring]
claim never uses playback.choose_speed except [session.choose_speed]
claim never uses finder.set_tolerance except [session.set_tolerance]
claim never uses finder.choose except [session.choose_note, session.echo]

with Speaker = speaker.WebAudio {}

view Page() {
  var height_in_use = 0.0

  // If the page shrank to end above the foot of the window, the browser would scroll it back, and
  // move the qin. So it keeps as much of its height as has been scrolled to.
  fn measure(page: HTMLElement) {
    box = page.get_bounding_client_rect()
    @height_in_use = min(box.height, F64(Window.size().1) - box.top)
  }

  fn follow_window(page: HTMLElement) {
    window.on_scroll(_ => measure(page))
    window.on_resize(_ => measure(page))
  }

  <main
    style.min-height="{@height_in_use}px"
    on.mount={follow_window(element)}
    on.keydown={keys.press(event)}
    on.pointerup={speaker.wake()}
  >
    <Masthead/>
    <SoundWarning/>
    <Instrument/>
    <Controls/>
    <Phrases/>
    <div class="panels"><Readout/><Ways/></div>
    <dialog.ConfirmDialog/>
  </main>
}
