// What Practice asks of her on the page, whatever comes between a pluck and the rest of its note.
import test_tabs { BrowserTab, css, wait }
import ./helpers {
  SilentSpeaker, click_note, open_page, pluck_open, point, press_at, prompt, readout, touch_at,
}
import ./speaker { Speaker }

with test_tabs, Speaker = SilentSpeaker {}

// Each kind of note with an arrow, on string 7.
table Arrow | written: Str | request: Str {
  slid      | "A3 → C4"    | "Now take it to C4."
  touched   | "D3 → D4"    | "Now take it to D4."
  muted     | "D3 → ×"     | "Now mute it."
}

fn begin(tab: BrowserTab, arrow: Arrow) {
  if arrow != :slid { return pluck_open(tab, 7) }
  point(tab, 7, 0.667)
  for key in ["p", "7"] { tab.press(key) }
}

fn finish(tab: BrowserTab, arrow: Arrow) {
  match arrow {
    :slid => press_at(tab, 7, 0.561)
    :touched => touch_at(tab, 7, 0.5)
    :muted => touch_at(tab, 7, 0.45)
  }
}

table Happening    | leaves_her_note: Bool {
  pause            | true
  long_pause       | false
  hidden_pause     | false
  piano            | false
  way              | false
  way_elsewhere    | true
  written_note     | false
  echo             | false
  listen           | false
  listen_elsewhere | true
  piano_then_hers  | true
}

fn bring_about(tab: BrowserTab, happening: Happening, arrow: Arrow) {
  match happening {
    :pause => wait(3s)
    :long_pause => wait(20s)
    :hidden_pause => {
      tab.hide()
      wait(20s)
      tab.show()
      wait(600ms)
    }
    :piano => tab.click("D3")
    :way => tab.click(css(".open .way"))
    :way_elsewhere => tab.click(css(".harmonic .way"))
    :written_note => click_note(tab, 1)
    :echo => for _ in 0..2 { tab.click(css(".ways header .primary")) }
    // The study comes to string 7 after 6.1 seconds.
    :listen | :listen_elsewhere => {
      tab.click("Listen")
      wait(if happening == :listen { 6500ms } else { 3s })
      tab.click(css(".buttons button", text: "Stop"))
    }
    :piano_then_hers => {
      tab.click("D3")
      begin(tab, arrow)
    }
  }
}

test "Practice asks her to go on just while her own note rings, and doing as it asks passes" {
  set_time_limit(120s)
  arrow = Arrow.all[each(0..Arrow.all.size)]
  tab = open_page()
  for control in ["D3", "A click also plucks", "Record"] { tab.click(control) }
  begin(tab, arrow)
  finish(tab, arrow)
  tab.click("Stop")
  expect tab.texts(css(".written b")) == [arrow.written]
  for happening in Happening.all {
    tab.click("Practice")
    begin(tab, arrow)
    bring_about(tab, happening, arrow)
    wanted = if happening.leaves_her_note { arrow.request } else { "Play it at the mark." }
    said = tab.texts(css("#prompter .message")).join("")
    expect "{happening.name}: {said}" == "{happening.name}: Note 1 of 1. {wanted}"
    if not happening.leaves_her_note { begin(tab, arrow) }
    finish(tab, arrow)
    expect prompt(tab) == "Practice finished, with 0 misses."
  }
}

test "Practice still asks for a touch whose harmonic has faded, and that touch is no miss" {
  tab = open_page()
  for control in ["A click also plucks", "Record"] { tab.click(control) }
  pluck_open(tab, 7)
  wait(400ms)
  touch_at(tab, 7, 0.125)
  tab.click("Practice")
  pluck_open(tab, 7)
  wait(7s)
  expect prompt(tab) == "D3 → D6 open, string 7 | Note 1 of 1. Now take it to D6."
  touch_at(tab, 7, 0.125)
  expect readout(tab).name == "×"
  expect prompt(tab) == "D3 → D6 open, string 7 | Note 1 of 1. Play it at the mark."
  tab.click("Stop")
  expect prompt(tab) == "Practice stopped, with 0 misses."
}
