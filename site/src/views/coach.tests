import test_tabs { BrowserTab, css, open_tab, wait }
import ../helpers {
  SilentSpeaker, click_note, click_string, open_page, pluck_fifth_string, point, readout,
}
import ../rules/fingering { Color }
import ../speaker { Speaker }

with test_tabs, Speaker = SilentSpeaker {}

fn task_of(tab: BrowserTab) -> Text { tab.texts(css(".coach b")).join("") }

// Chooses the left hand's mode if the task names one, and otherwise leaves it as it is.
fn choose_as_told(tab: BrowserTab) {
  for mode in ["Touch lightly", "Press and slide"] {
    if tab.has_text(css(".coach p"), "Choose {mode}") { tab.click(mode) }
  }
}

// Clicks a string in the mode that the lesson has led to, and returns what the note is called.
fn play_as_told(tab: BrowserTab, string: Int, fraction: F64) -> Text {
  choose_as_told(tab)
  click_string(tab, string, fraction)
  readout(tab).title
}

test "doing just what each task says makes the sound that it describes, and finishes the lesson" {
  set_time_limit(120s)
  tab = open_tab("/")
  tab.press("2")
  expect task_of(tab) == "Divide it in two." and tab.attribute(css(".beacon"), "cx") == "606"
  expect play_as_told(tab, 3, 0.5) == "Harmonic 2 of string 3"
  expect task_of(tab) == "Divide it in three." and tab.count(css(".beacon")) == 2
  click_string(tab, 3, 0.25)
  expect task_of(tab) == "Divide it in three."
  expect play_as_told(tab, 3, 0.667) == "Harmonic 3 of string 3"
  expect play_as_told(tab, 3, 0.55) == "Muted, on string 3"
  expect task_of(tab) == "Find five loops."
  expect play_as_told(tab, 3, 0.8) == "Harmonic 5 of string 3"
  choose_as_told(tab)
  point(tab, 4, 0.7)
  tab.pointer_down()
  point(tab, 4, 0.695)
  expect task_of(tab) == "Make it sing."
  point(tab, 4, 0.6)
  tab.pointer_up()
  expect task_of(tab) == "Echo a note." and tab.is_visible("Pressed, on string 4")
  tab.click("C3")
  expect play_as_told(tab, 6, 0.048) == "Open string 6"
  expect play_as_told(tab, 1, 0.5) == "Harmonic 2 of string 1"
  expect task_of(tab) == "Find the hidden bell."
  expect play_as_told(tab, 7, 0.43) == "Harmonic 7 of string 7"
  expect task_of(tab) == "That's the whole lesson." and tab.count(css(".coach .done")) == 8
}

test "a pressed note counts as an echo too" {
  tab = open_tab("/")
  for control in ["Echo a note", "Press and slide"] { tab.click(control) }
  click_string(tab, 6, 0.048)
  click_string(tab, 3, 0.665)
  expect task_of(tab) == "Find the hidden bell."
}

test "an echo has to be the same note in another color, and her own playing" {
  tab = open_page()
  tab.click("Echo a note")
  tab.click("C3")
  tab.click("Echo them all")
  wait(3s)
  for key in ["6", "6", "left", "2"] { tab.press(key) }
  expect task_of(tab) == "Echo a note."
  for key in ["escape", "7"] { tab.press(key) }
  expect task_of(tab) == "Find the hidden bell."
}

test "the lesson goes back for a task that was skipped" {
  tab = open_tab("/")
  tab.click("Find the hidden bell")
  click_string(tab, 1, 4.0 / 7.0)
  expect task_of(tab) == "Pluck a string." and tab.is_visible("Find the hidden bell, done")
}

test "six loops don't count as dividing the string in three" {
  tab = open_tab("/")
  tab.click("A click also plucks")
  tab.press("5")
  click_string(tab, 5, 0.5)
  click_string(tab, 5, 1.0 / 3.0)
  expect tab.is_visible("Harmonic 6 of string 5")
  expect task_of(tab) == "Divide it in three."
}

test "a touch finishes its task just when the string then rings in that many loops" {
  set_time_limit(120s)
  (title, loops) = each(
    ("Divide it in two", 2),
    ("Divide it in three", 3),
    ("Find five loops", 5),
    ("Find the hidden bell", 7),
  )
  tab = open_page(frame_rate: 4)
  tab.click("A click also plucks")
  tab.click(title)
  pluck_fifth_string(tab, Color.all[each(0..Color.all.size)])
  click_string(tab, 5, 1.0 / F64(loops))
  expect (task_of(tab) != "{title}.") == tab.is_visible("Harmonic {loops} of string 5")
}

test "the ring in the echo task gives a harmonic, though the task before it was to press" {
  tab = open_tab("/")
  tab.click("Press and slide")
  tab.click("Echo a note")
  choose_as_told(tab)
  tab.click("C3")
  click_string(tab, 1, 0.5)
  expect readout(tab).title == "Harmonic 2 of string 1"
}

test "a touch on a note that the page plucked doesn't count" {
  tab = open_tab("/")
  for control in ["A click also plucks", "Divide it in two"] { tab.click(control) }
  click_note(tab, 1)
  click_string(tab, 1, 0.5)
  expect tab.is_visible("Harmonic 2 of string 1") and task_of(tab) == "Divide it in two."
}
