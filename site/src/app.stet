// A guqin to play in the browser. The rules are in rules/, the views are in views/, and the files
// beside this one hold the page's state.
import ./keys
import ./views/instrument { Instrument }

view Page() {
  <main on.keydown={keys.press(event)}>
    <h1>"The Lightest Touch"</h1>
    <Instrument/>
  </main>
}
