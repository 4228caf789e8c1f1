import test_tabs { BrowserTab, css, open_tab }
import ../helpers { SilentSpeaker, heard, readout, x_at, y_of }
import ../speaker { Speaker }

with test_tabs, Speaker = SilentSpeaker {}

fn hold(tab: BrowserTab, finger: Int, string: Int, fraction: F64) {
  tab.finger_down(css("#qin"), x_at(fraction), y_of(string), finger: finger)
}

fn move(tab: BrowserTab, finger: Int, string: Int, fraction: F64) {
  tab.finger_move(css("#qin"), x_at(fraction), y_of(string), finger: finger)
}

fn plucked(tab: BrowserTab, key: Str) -> Text {
  tab.press(key)
  readout(tab).headline()
}

test "a finger takes its string back, in silence, when a later one lifts" {
  tab = open_tab("/")
  hold(tab, 1, 5, 0.5)
  hold(tab, 2, 5, 0.25)
  expect readout(tab).headline() == "A4: Harmonic 4 of string 5"
  expect tab.texts(css(".held .place")) == ["dot 7 · 1/2", "dot 4 · 1/4"]
  expect tab.count(css(".held .fingertip")) == 2
  tab.finger_up(finger: 2)
  expect readout(tab).headline() == "A4: Harmonic 4 of string 5"
  expect heard() == ["pluck 5 at 1/2", "pluck 5 at 1/4"]
  expect plucked(tab, "5") == "A3: Harmonic 2 of string 5" and tab.is_visible("220.0 Hz, in tune")
  tab.finger_up(finger: 1)
  expect plucked(tab, "5") == "A2: Open string 5"
}

test "a waiting finger moves in silence, and takes over from where it then is" {
  tab = open_tab("/")
  tab.click("Press and slide")
  hold(tab, 1, 5, 2.0 / 3.0)
  expect readout(tab).headline() == "E3: Pressed, on string 5"
  hold(tab, 2, 5, 0.5)
  move(tab, 1, 5, 0.75)
  expect tab.texts(css(".held .place")) == ["dot 10", "dot 7"]
  tab.finger_up(finger: 2)
  expect readout(tab).headline() == "A3: Pressed, on string 5"
  expect heard() == ["pluck 5 pressed 0.67", "pluck 5 pressed 0.50"]
  expect plucked(tab, "5") == "D3: Pressed, on string 5"
}

test "a finger keeps its string when another sweeps across it" {
  tab = open_tab("/")
  hold(tab, 1, 5, 0.5)
  hold(tab, 2, 3, 0.25)
  move(tab, 2, 7, 0.25)
  expect plucked(tab, "5") == "A3: Harmonic 2 of string 5"
  expect plucked(tab, "7") == "D5: Harmonic 4 of string 7"
  expect plucked(tab, "4") == "G2: Open string 4"
}
