import test_tabs { BoundingBox, BrowserTab, css, open_blank_tab, open_tab, wait }
import ./speaker { Speaker }
import ./rules/fingering { Color }
import ./rules/vibration { Gesture }

pub data SilentSpeaker {}

pub SilentSpeaker is Speaker {
  fn play(self, _gesture: Gesture) {}
}

// All that has been sent to the speaker so far, as in "pluck 3 at 1/2" or "move 3 pressed 0.40".
pub fn heard() -> List<Text> { Speaker.play.calls.map(call => describe(call.args.gesture)) }

fn describe(gesture: Gesture) -> Text {
  contact = match gesture.fingering.contact {
    :open => "open"
    :node(node) => "at {node.label()}"
    :between(_) => "muted"
    :pressed(position) => "pressed {(F64(position) / 84_000.0).to_fixed(2)}"
  }

  "{if gesture.is_plucked { "pluck" } else { "move" }} {gesture.fingering.string} {contact}"
}

// Moves the pointer to a fraction of the way along a string. The bridge is at 1166 in the drawing
// and the nut at 46, and the strings are about 25.5 apart, with the fourth at 168.
pub fn point(tab: BrowserTab, string: Int, fraction: F64) {
  tab.point_at(css("#qin"), x_at(fraction), y_of(string))
}

pub fn x_at(fraction: F64) -> F64 { 1166.0 - 1120.0 * fraction }

pub fn y_of(string: Int) -> F64 { 168.0 + 25.5 * F64(string - 4) }

pub fn click_string(tab: BrowserTab, string: Int, fraction: F64) {
  point(tab, string, fraction)
  tab.pointer_down()
  tab.pointer_up()
}

// Plucks the fifth string, and leaves the hand touching lightly.
pub fn pluck_fifth_string(tab: BrowserTab, color: Color) {
  (mode, fraction) = match color {
    :open => ("t", 0.04)
    :harmonic => ("t", 0.25)
    :pressed => ("p", 0.6)
    :muted => ("t", 0.54)
  }

  point(tab, 5, fraction)
  for key in [mode, "5", "t"] { tab.press(key) }
}

// What's written for each note of the chosen phrase, as in "G3 harmonic string 4, dot 7".
pub fn written(tab: BrowserTab) -> List<Text> {
  (colors, places) = (tab.texts(css(".written .color")), tab.texts(css(".written small")))
  names = tab.texts(css(".written b"))
  List.filled_by(names.size, index => "{names[index]} {colors[index]} {places[index]}")
}

pub fn click_note(tab: BrowserTab, number: Int) {
  tab.click(css(".staff li:nth-child({number}) button"))
}

pub fn open_phone(width: Int, height: Int, frame_rate: Int = 4) -> BrowserTab {
  tab = open_blank_tab()
  tab.add_touch_screen()
  tab.resize(width, height)
  tab.visit("/")
  tab.set_frame_rate(frame_rate)
  tab
}

// The seven strings, their numbers and the thirteen dots.
pub fn parts_of_qin(tab: BrowserTab) -> List<BoundingBox> {
  parts = tab.bounding_boxes(css(".wave, .key, .hui"))
  expect parts.size == 27
  parts
}

pub fn is_on_screen(box: BoundingBox, width: Int, height: Int) -> Bool {
  0.0 <= box.x <= F64(width) - box.width and 0.0 <= box.y <= F64(height) - box.height
}

// What the line under the qin says.
pub fn prompt(tab: BrowserTab) -> Text { tab.texts(css("#prompter p")).join(" | ") }

// What the readout says of the latest note.
pub data Readout { name: Text, title: Text, tuning: Text }

pub fn readout(tab: BrowserTab) -> Readout {
  [name, title, tuning] = tab.texts(css(".readout .note > *")) else panic("it has three lines")
  Readout { name, title, tuning }
}

// As in "A3: Harmonic 2 of string 5".
pub fn Readout.headline(self) -> Text { "{@name}: {@title}" }

// Every frame has to run while a test waits, so this has few.
pub fn open_page(frame_rate: Int = 2) -> BrowserTab {
  tab = open_tab("/")
  tab.set_frame_rate(frame_rate)
  tab
}

pub fn touch_at(tab: BrowserTab, string: Int, fraction: F64) {
  tab.press("t")
  click_string(tab, string, fraction)
}

pub fn press_at(tab: BrowserTab, string: Int, fraction: F64) {
  tab.press("p")
  click_string(tab, string, fraction)
}

pub fn pluck_open(tab: BrowserTab, string: Int) { click_string(tab, string, 0.04) }

// Records an open C3, a harmonic G3 half a second later, and a pressed E3 a second after that.
pub fn record_three_notes(tab: BrowserTab) {
  tab.click("Record")
  wait(2s)
  pluck_open(tab, 6)
  wait(500ms)
  touch_at(tab, 4, 0.5)
  wait(1s)
  press_at(tab, 5, 2.0 / 3.0)
  tab.click("Stop")
}

pub const three_notes: List<Text> = [
  "C3 open string 6",
  "G3 harmonic string 4, dot 7",
  "E3 pressed string 5, dot 9",
]

pub fn record_open(tab: BrowserTab, string: Int) {
  tab.click("Record")
  tab.press("{string}")
  tab.click("Stop")
}

pub fn listed(tab: BrowserTab) -> List<Text> { tab.texts(css(".shelf .choice")) }

pub fn chosen_name(tab: BrowserTab) -> Text {
  tab.texts(css(".shelf [aria-pressed=true]")).join("")
}

pub fn chosen_speed(tab: BrowserTab) -> Text {
  tab.texts(css(".speeds [aria-pressed=true]")).join("")
}
