// What Practice marks and asks of her, on the page.
import test_tabs { BrowserTab, css, wait }
import ./helpers {
  SilentSpeaker, click_note, heard, open_page, pluck_open, point, press_at, prompt, readout,
  record_three_notes, touch_at,
}
import ./speaker { Speaker }

with test_tabs, Speaker = SilentSpeaker {}

fn mark(tab: BrowserTab) -> Text? { tab.attribute(css(".awaited"), "transform") }

test "Practice marks each note, waits for its name and color, and counts the misses" {
  tab = open_page()
  record_three_notes(tab)
  tab.click("Practice")
  pluck_open(tab, 6)
  expect mark(tab) == "translate(606 168)" and tab.count(css(".awaited.harmonic")) == 1
  click_note(tab, 2)
  expect heard().last() == "pluck 4 at 1/2"
  expect prompt(tab) == "G3 harmonic, string 4, dot 7 | Note 2 of 3. Play it at the mark."
  press_at(tab, 4, 0.5)
  expect prompt(tab) == "G3 harmonic, string 4, dot 7 | Miss 1: you played G3, pressed."
  touch_at(tab, 1, 1.0 / 3.0)
  expect tab.texts(css(".written[aria-current=true] b")) == ["E3"]
  press_at(tab, 7, 0.89)
  expect prompt(tab) == "Practice finished, with 1 miss." and tab.count(css(".awaited")) == 0
}

test "Practice follows the color, and nothing that the page plays passes a note" {
  tab = open_page()
  record_three_notes(tab)
  for control in ["Harmonic", "Practice", "C3", "Echo them all"] { tab.click(control) }
  wait(3s)
  tab.click("Listen")
  wait(3s)
  expect heard().has("pluck 1 at 1/2")
  expect prompt(tab) == "C3 harmonic, string 1, dot 7 | Note 1 of 3. Play it at the mark."
  touch_at(tab, 1, 0.54)
  expect prompt(tab).ends_with("Miss 1: you played a muted note.")
}

test "Practice ends at a change of phrase, color or tolerance, or when another begins" {
  tab = open_page()
  record_three_notes(tab)
  for control in ["The study", "Open", "Tolerance in cents", "Play", "Record"] {
    tab.click("Practice")
    expect tab.count(css(".awaited")) == 1
    if control == "Tolerance in cents" { tab.type(control, "3") } else { tab.click(control) }
    expect tab.count(css(".awaited")) == 0
  }
}

test "Practice keeps a recording, and is over at once if that's all muted" {
  tab = open_page()
  tab.click("Record")
  touch_at(tab, 1, 0.54)
  tab.click("Practice")
  expect prompt(tab) == "Practice finished, with 0 misses." and tab.is_visible("Phrase 1")
}

fn slide(tab: BrowserTab, string: Int, fractions: [F64]) {
  point(tab, string, fractions[0])
  tab.pointer_down()
  for fraction in fractions[1..] { point(tab, string, fraction) }
}

test "the study's 25th note isn't passed until her own A3 has gone up to C4 and come back" {
  set_time_limit(120s)
  tab = open_page()
  tab.click("Practice")
  for key in "1 3 4 6 3 left 3 6 6 7 6 5 4 5 3 left left left 3 6 6 7 6 5 4 5 3 p".words() {
    tab.press(key)
  }

  slide(tab, 7, [0.84, 0.75])
  tab.pointer_up()
  waiting = "A3 → C4 → A3 pressed, string 7, dot 9 | Note 25 of 34."
  expect prompt(tab) == "{waiting} Play it at the mark."

  // The page's slide doesn't finish the note that she began.
  press_at(tab, 7, 0.667)
  click_note(tab, 25)
  wait(3s)
  expect prompt(tab) == "{waiting} Play it at the mark."
  slide(tab, 7, [0.667, 0.6, 0.667])
  expect prompt(tab) == "{waiting} Now take it to C4."
  point(tab, 7, 0.561)
  expect prompt(tab) == "{waiting} Now take it to A3."
  point(tab, 7, 0.667)
  tab.pointer_up()
  expect prompt(tab).ends_with("Note 26 of 34. Play it at the mark.")
  tab.click("Stop")
  expect prompt(tab) == "Practice stopped, with 0 misses."
}

// Records "A3 → C4 → A3" on string 7, and practices it.
fn practice_slide(tab: BrowserTab) {
  tab.click("Record")
  tab.press("p")
  slide(tab, 7, [0.667, 0.561, 0.667])
  tab.pointer_up()
  tab.click("Practice")
}

test "the mark moves to where her string gives the next name" {
  tab = open_page()
  practice_slide(tab)
  expect prompt(tab).starts_with("A3 → C4 → A3 pressed, string 7, dot 9")
  expect mark(tab) == "translate(419 242)"

  // On string 7, C4 is in tune at 0.5606, which is dot 7.6, and A3 right on dot 9.
  slide(tab, 7, [0.667])
  expect mark(tab) == "translate(538 244)" and tab.count(css(".awaited.pressed")) == 1
  point(tab, 7, 0.561)
  expect mark(tab) == "translate(419 243)"
  tab.pointer_up()
  tab.click("Practice")
  press_at(tab, 5, 0.5)

  // C4 is at 110 / 261.63 of string 5, which is dot 6.2.
  expect mark(tab) == "translate(695 194)"
}

fn message(tab: BrowserTab) -> Text { tab.texts(css("#prompter .message")).join("") }

fn asked(tab: BrowserTab) -> (Text, Text?) { (message(tab), mark(tab)) }

const at_dot_9: (Text, Text?) = ("Note 1 of 1. Play it at the mark.", "translate(419 242)")
const on_to_c4: (Text, Text?) = ("Note 1 of 1. Now take it to C4.", "translate(538 244)")

test "Practice goes back to the start of a slide that has died away" {
  tab = open_page()
  practice_slide(tab)
  slide(tab, 7, [0.667])
  wait(3s)
  expect asked(tab) == on_to_c4
  wait(9s)
  expect asked(tab) == at_dot_9
  tab.pointer_up()
  slide(tab, 7, [0.667, 0.561, 0.667])
  expect prompt(tab) == "Practice finished, with 0 misses."
}

test "Practice goes back to the start of a slide whose string the page plucks" {
  tab = open_page()
  practice_slide(tab)
  press_at(tab, 7, 0.667)
  tab.click("D2")
  expect heard().last() == "pluck 2 open" and asked(tab) == on_to_c4
  click_note(tab, 1)
  expect asked(tab) == at_dot_9
  press_at(tab, 7, 0.667)
  expect asked(tab) == on_to_c4
  tab.click("D3")
  expect heard().last() == "pluck 7 open" and asked(tab) == at_dot_9
  tab.click("Stop")
  expect prompt(tab) == "Practice stopped, with 0 misses."
}

test "a note that dies before she mutes it starts over, and earlier notes and misses stand" {
  tab = open_page()
  for control in ["A click also plucks", "Record"] { tab.click(control) }
  for string in [1, 6] { pluck_open(tab, string) }
  touch_at(tab, 6, 0.45)
  tab.click("Practice")
  expect tab.texts(css(".written b")) == ["C2", "C3 → ×"]
  for string in [2, 1, 6] { pluck_open(tab, string) }
  expect message(tab) == "Note 2 of 2. Now mute it."
  wait(20s)
  expect message(tab) == "Note 2 of 2. Play it at the mark."
  pluck_open(tab, 6)
  touch_at(tab, 6, 0.45)
  expect prompt(tab) == "Practice finished, with 1 miss."
}

test "going back to a note's start shows its first prompt, in place of a miss during it" {
  tab = open_page()
  practice_slide(tab)
  press_at(tab, 7, 0.667)
  pluck_open(tab, 1)
  expect message(tab) == "Miss 1: you played C2, open."
  wait(12s)
  expect asked(tab) == at_dot_9

  // A miss that comes after that is shown, and stays.
  pluck_open(tab, 7)
  wait(20s)
  expect message(tab) == "Miss 2: you played D3, open."
}

// Each kind of note with an arrow, on string 7.
table Arrow | written: Str | request: Str {
  slid      | "A3 → C4"    | "Now take it to C4."
  touched   | "D3 → D4"    | "Now take it to D4."
  muted     | "D3 → ×"     | "Now mute it."
}

fn begin(tab: BrowserTab, arrow: Arrow) {
  if arrow != :slid { return pluck_open(tab, 7) }
  point(tab, 7, 0.667)
  for key in ["p", "7"] { tab.press(key) }
}

fn finish(tab: BrowserTab, arrow: Arrow) {
  match arrow {
    :slid => press_at(tab, 7, 0.561)
    :touched => touch_at(tab, 7, 0.5)
    :muted => touch_at(tab, 7, 0.45)
  }
}

table Happening    | leaves_her_note: Bool {
  pause            | true
  long_pause       | false
  hidden_pause     | false
  piano            | false
  way              | false
  way_elsewhere    | true
  written_note     | false
  echo             | false
  listen           | false
  listen_elsewhere | true
  piano_then_hers  | true
}

fn bring_about(tab: BrowserTab, happening: Happening, arrow: Arrow) {
  match happening {
    :pause => wait(3s)
    :long_pause => wait(20s)
    :hidden_pause => {
      tab.hide()
      wait(20s)
      tab.show()
      wait(600ms)
    }
    :piano => tab.click("D3")
    :way => tab.click(css(".open .way"))
    :way_elsewhere => tab.click(css(".harmonic .way"))
    :written_note => click_note(tab, 1)
    :echo => for _ in 0..2 { tab.click(css(".ways header .primary")) }
    // The study comes to string 7 after 6.1 seconds.
    :listen | :listen_elsewhere => {
      tab.click("Listen")
      wait(if happening == :listen { 6500ms } else { 3s })
      tab.click(css(".buttons button", text: "Stop"))
    }
    :piano_then_hers => {
      tab.click("D3")
      begin(tab, arrow)
    }
  }
}

test "Practice asks her to go on just while her own note rings, and doing as it asks passes" {
  set_time_limit(120s)
  arrow = Arrow.all[each(0..Arrow.all.size)]
  tab = open_page()
  for control in ["D3", "A click also plucks", "Record"] { tab.click(control) }
  begin(tab, arrow)
  finish(tab, arrow)
  tab.click("Stop")
  expect tab.texts(css(".written b")) == [arrow.written]
  for happening in Happening.all {
    tab.click("Practice")
    begin(tab, arrow)
    bring_about(tab, happening, arrow)
    wanted = if happening.leaves_her_note { arrow.request } else { "Play it at the mark." }
    expect "{happening.name}: {message(tab)}" == "{happening.name}: Note 1 of 1. {wanted}"
    if not happening.leaves_her_note { begin(tab, arrow) }
    finish(tab, arrow)
    expect prompt(tab) == "Practice finished, with 0 misses."
  }
}

test "Practice still asks for a touch whose harmonic has faded, and that touch is no miss" {
  tab = open_page()
  for control in ["A click also plucks", "Record"] { tab.click(control) }
  pluck_open(tab, 7)
  wait(400ms)
  touch_at(tab, 7, 0.125)
  tab.click("Practice")
  pluck_open(tab, 7)
  wait(7s)
  expect prompt(tab) == "D3 → D6 open, string 7 | Note 1 of 1. Now take it to D6."
  touch_at(tab, 7, 0.125)
  expect readout(tab).name == "×"
  expect prompt(tab) == "D3 → D6 open, string 7 | Note 1 of 1. Play it at the mark."
  tab.click("Stop")
  expect prompt(tab) == "Practice stopped, with 0 misses."
}
