import test_tabs { css, wait }
import ./helpers { SilentSpeaker, click_note, heard, open_page, prompt, readout }
import ./speaker { Speaker }

with test_tabs, Speaker = SilentSpeaker {}

fn plucks() -> List<Text> { heard().filter(it => it.starts_with("pluck")) }

test "an echo plays each way in turn, and stops each before the next" {
  tab = open_page(frame_rate: 4)
  tab.click("D2")
  tab.click("Echo them all")
  wait(1500ms)
  expect tab.texts(css(".sounding > span")) == ["String 1, dot 13.1"]
  wait(1s)
  expect heard() == ["pluck 2 open", "pluck 2 open", "move 2 muted", "pluck 1 pressed 0.89"]
  expect tab.is_visible("Echo them all")
}

test "a note that was played can be echoed, unless it was muted" {
  tab = open_page(frame_rate: 4)
  expect tab.is_disabled("Echo it in other colors")
  for key in ["left", "1"] { tab.press(key) }
  tab.click("Echo C3 in other colors")
  expect tab.is_checked("C3")
  wait(2500ms)
  expect plucks() == ["pluck 1 at 1/2", "pluck 6 open", "pluck 1 at 1/2", "pluck 1 pressed 0.50"]
}

test "an echo ends when it's stopped, or when its list of ways changes" {
  set_time_limit(120s)
  tab = open_page(frame_rate: 4)
  tab.click("C3")
  tab.click("Echo them all")
  control = each("Stop", "Clear", "Tolerance in cents", "E5")
  if control == "Tolerance in cents" { tab.type(control, "3") } else { tab.click(control) }
  count = heard().size
  wait(3s)
  expect heard().size == count and not tab.is_visible("Stop")
}

test "the study plays to its end in all three colors" {
  tab = open_page(frame_rate: 1)
  tab.click("Listen")
  wait(10s)
  expect tab.is_visible("Stop")
  wait(20s)
  expect tab.is_visible("Listen") and plucks().size == 34
  for color in ["open", " at ", "pressed"] { expect plucks().any(it => it.contains(color)) }
}

test "an echo takes over from the study" {
  tab = open_page(frame_rate: 4)
  tab.click("D2")
  tab.click("Listen")
  tab.click("Echo them all")
  expect tab.is_visible("Listen")
  wait(5s)
  expect plucks() == ["pluck 2 open", "pluck 1 open", "pluck 2 open", "pluck 1 pressed 0.89"]
}

test "a note of the study that began while the tab was hidden is still ringing when it's back" {
  tab = open_page(frame_rate: 4)
  tab.click("Listen")
  wait(600ms)
  tab.hide()
  wait(15s)
  tab.show()
  expect heard().last() == "move 7 pressed 0.75"
  wait(300ms)
  expect tab.count(css(`[data-string="7"].moving`)) == 1
}

// What has been heard of one string, after the first `count` gestures.
fn heard_on(string: Int, count: Int) -> List<Text> {
  heard()[count..].filter(it => it.contains(" {string} "))
}

test "a way or the piano's note isn't taken over by a written note's slide" {
  (chosen, control, sound) = each(
    ("D3", css(".open .way"), "D3: Open string 7"),
    ("D3", "D3", "D3: Open string 7"),
    ("D4", css(".harmonic .way", showing: "String 7, dot 7"), "D4: Harmonic 2 of string 7"),
  )
  tab = open_page()
  for first in [chosen, "Quarter"] { tab.click(first) }
  click_note(tab, 25)
  wait(1500ms)
  tab.click(control)
  count = heard().size
  for pause in [0s, 1s, 2s] {
    wait(pause)
    expect readout(tab).headline() == sound and heard().size == count
  }
}

test "the study leaves another's open string alone, and then plays its next note as written" {
  tab = open_page()
  for control in ["D3", each("Listen", "Play")] { tab.click(control) }
  wait(15_100ms)
  count = heard().size
  match each("key", "piano", "list") {
    "key" => tab.press("7")
    "piano" => tab.click("D3")
    else => tab.click(css(".open .way"))
  }

  wait(1460ms)
  expect heard()[count..] == ["pluck 7 open"] and readout(tab).headline() == "D3: Open string 7"
  for (pause, name) in [(20ms, "A3"), (700ms, "C4"), (500ms, "A3")] {
    wait(pause)
    expect readout(tab).name == name
  }
}

test "an echo stops its own note, and not one that she has plucked since" {
  does_pluck = each(false, true)
  tab = open_page()
  for control in ["C3", "Echo them all"] { tab.click(control) }
  count = heard().size
  wait(600ms)
  if does_pluck { tab.press("6") }
  wait(490ms)
  expect heard_on(1, count).is_empty()
  wait(20ms)
  expect heard_on(1, count) == ["pluck 1 at 1/2"]
  wait(890ms)
  expect heard_on(6, count) == [if does_pluck { "pluck 6 open" } else { "move 6 muted" }]
  expect tab.count(css(`[data-string="6"].open.moving`)) == if does_pluck { 1 } else { 0 }
}

test "Listen ends at the study's last pluck, and Play a second after it" {
  set_time_limit(120s)
  tab = open_page()
  tab.click("Listen")
  wait(24s)
  expect tab.is_visible("Stop")
  wait(200ms)
  expect tab.is_visible("Listen") and plucks().size == 34
  listened = heard()
  tab.click("Play")
  for pause in [24_200ms, 800ms] {
    wait(pause)
    expect prompt(tab).ends_with("Note 34 of 34.")
  }

  wait(200ms)
  expect not tab.is_visible("Stop") and heard() == listened + listened
}
