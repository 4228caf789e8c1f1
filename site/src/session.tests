import test_tabs { BrowserTab, css, wait }
import ./helpers {
  SilentSpeaker, chosen_name, click_note, heard, listed, open_page, pluck_open, prompt, record_open,
  record_three_notes, three_notes, touch_at, written,
}
import ./speaker { Speaker }

with test_tabs, Speaker = SilentSpeaker {}

fn marked(tab: BrowserTab) -> List<Text> { tab.texts(css(".written[aria-current=true] b")) }

test "Play marks each note in its turn, keeps it in sight, and ends by itself" {
  tab = open_page()
  tab.click("Play")
  expect marked(tab) == ["C2"] and prompt(tab) == "C2 open, string 1 | Note 1 of 34."
  wait(1100ms)
  expect marked(tab) == ["F2"] and heard() == ["pluck 1 open", "pluck 3 open"]
  wait(16s)
  expect prompt(tab) == "A3 → C4 → A3 pressed, string 7, dot 9 | Note 25 of 34."
  (note, staff) =
    (tab.bounding_box(css(".written[aria-current=true]")), tab.bounding_box(css(".staff")))
  expect staff.x <= note.x <= staff.x + staff.width - note.width
  expect tab.is_visible("Stop")
  wait(15s)
  expect heard().count(it => it.starts_with("pluck")) == 34
  expect marked(tab).is_empty() and not tab.is_visible("Stop")
  expect tab.count(css(".coach .done")) == 0
}

test "Play ends at Stop, or a change of tolerance" {
  tab = open_page()
  tab.click("Play")
  if each(false, true) { tab.click("Stop") } else { tab.type("Tolerance in cents", "3") }
  wait(3s)
  expect heard() == ["pluck 1 open"] and marked(tab).is_empty()
}

test "Play, Listen and an echo stop one another" {
  tab = open_page()
  other = each("Listen", "Echo them all")
  tab.click("D2")
  tab.click("Play")
  tab.click(other)
  expect marked(tab).is_empty() and not tab.is_visible(other)
  tab.click("Play")
  expect marked(tab) == ["C2"] and tab.is_visible(other)
  count = heard().size
  wait(1200ms)
  expect heard()[count..] == ["pluck 3 open"]
}

test "a recording is written out, and played in its own time, before and after a reload" {
  tab = open_page()
  record_three_notes(tab)
  expect prompt(tab) == "Recording stopped. It's kept as “Phrase 1”."
  if each(false, true) {
    tab.reload()
    tab.click("Phrase 1")
  }

  expect chosen_name(tab) == "Phrase 1" and written(tab) == three_notes
  tab.click("Play")
  for (pause, count) in [(490ms, 1), (20ms, 2), (980ms, 2), (20ms, 3)] {
    wait(pause)
    expect heard().size == 3 + count
  }

  expect heard()[3..] == ["pluck 6 open", "pluck 4 at 1/2", "pluck 5 pressed 0.67"]
}

test "what the page plays isn't recorded, and with no pluck nothing is kept" {
  tab = open_page()
  tab.click("Record")
  for control in ["C3", "Echo them all", "Listen"] { tab.click(control) }
  click_note(tab, 1)
  wait(70s)
  expect prompt(tab) == "Recording will begin at your first pluck."
  tab.click("Stop")
  expect prompt(tab) == "Nothing was plucked, so nothing was kept." and listed(tab) == ["The study"]
}

test "a touch is recorded on her own note, and not on the page's or on one from before" {
  tab = open_page()
  tab.click("A click also plucks")
  pluck_open(tab, 3)
  tab.click("Record")
  touch_at(tab, 3, 0.5)
  wait(1s)
  for string in [1, 6] { pluck_open(tab, string) }
  tab.click("C3")
  for string in [1, 6, 3] { touch_at(tab, string, 0.5) }
  tab.click("Stop")
  expect heard().count(it => it.starts_with("move")) == 4
  expect written(tab) == ["C2 → C3 open string 1", "C3 open string 6"]
}

test "recording ends by itself 60 seconds after the first pluck" {
  tab = open_page()
  tab.click("Record")
  wait(10s)
  tab.press("1")
  wait(59_900ms)
  tab.press("2")
  expect prompt(tab) == "Recording: 2 of up to 64 notes."
  wait(150ms)
  expect prompt(tab) == "Recording ended by itself, after 60 seconds. It's kept as “Phrase 1”."
  tab.press("3")
  expect written(tab) == ["C2 open string 1", "D2 open string 2"] and not tab.is_visible("Stop")
}

test "an earlier recording's clock doesn't end the next one" {
  tab = open_page()
  record_open(tab, 1)
  tab.click("Record")
  wait(70s)
  expect tab.is_visible("Stop")
}

test "a recording that takes over from another has 60 seconds of its own" {
  tab = open_page()
  for _ in 0..2 {
    tab.click("Record")
    tab.press("1")
    wait(40s)
  }

  expect prompt(tab) == "Recording: 1 of up to 64 notes."
  wait(20_100ms)
  expect prompt(tab) == "Recording ended by itself, after 60 seconds. It's kept as “Phrase 2”."
}

test "recording ends by itself at a 65th pluck, which sounds but isn't kept" {
  set_time_limit(120s)
  tab = open_page()
  tab.click("Record")
  for _ in 0..64 {
    tab.press("1")
    wait(500ms)
  }

  expect tab.is_visible("Stop")
  tab.press("2")
  expect prompt(tab) == "Recording ended by itself, with 64 notes. It's kept as “Phrase 1”."
  expect written(tab) == List.filled(64, "C2 open string 1") and heard().size == 65
}

test "Record or Play keeps the recording that's under way, and Record ends Play" {
  tab = open_page()
  tab.click("Play")
  tab.click("Record")
  wait(2s)
  tab.press("2")
  tab.click("Record")
  tab.press("3")
  tab.click("Play")
  expect listed(tab) == ["The study", "Phrase 1", "Phrase 2"]
  expect heard() == ["pluck 1 open", "pluck 2 open", "pluck 3 open", "pluck 3 open"]
}

test "choosing another phrase ends Play, but not a recording" {
  tab = open_page()
  record_three_notes(tab)
  tab.click("Play")
  tab.click("Phrase 1")
  expect tab.is_visible("Stop")
  tab.click("The study")
  wait(2s)
  expect heard().size == 4 and not tab.is_visible("Stop")
  tab.click("Record")
  tab.click("Phrase 1")
  tab.type("Tolerance in cents", "3")
  expect tab.is_visible("Stop")
}

test "Listen goes on through all that's done with phrases, and its Stop leaves a recording" {
  tab = open_page()
  for control in ["Listen", "Record"] { tab.click(control) }
  tab.press("2")
  tab.click(css("#prompter button"))
  expect prompt(tab) == "Recording stopped. It's kept as “Phrase 1”."
  for control in ["Harmonic", "The study", "Practice"] { tab.click(control) }
  tab.type("Tolerance in cents", "3")
  wait(1010ms)
  expect heard() == ["pluck 1 open", "pluck 2 open"]
  wait(20ms)
  expect heard()[2..] == ["pluck 3 open"]
  tab.click("Record")
  tab.click(css(".buttons button", text: "Stop"))
  wait(5s)
  expect heard().size == 3 and prompt(tab) == "Recording will begin at your first pluck."
}

test "a clicked note ends when the written notes may change, and otherwise goes on to its slide" {
  (control, does_end) = each(
    ("Harmonic", true),
    ("Phrase 1", true),
    ("Tolerance in cents", true),
    ("The study", false),
    ("C2", false),
  )
  tab = open_page()
  record_open(tab, 1)
  tab.click("The study")
  click_note(tab, 25)
  wait(100ms)
  if control == "Tolerance in cents" { tab.type(control, "3") } else { tab.click(control) }
  wait(3s)
  if does_end {
    expect heard() == ["pluck 1 open", "pluck 7 pressed 0.67"]
  } else {
    expect heard().has("move 7 pressed 0.56") and heard().last() == "move 7 pressed 0.67"
  }
}

test "a clicked note ends when a recording ends by itself, and is chosen" {
  tab = open_page()
  tab.click("Record")
  tab.press("1")
  wait(59_900ms)
  click_note(tab, 25)
  wait(3s)
  expect chosen_name(tab) == "Phrase 1" and heard() == ["pluck 1 open", "pluck 7 pressed 0.67"]
}

test "a clicked note ends when Practice finishes" {
  tab = open_page()
  for control in ["A click also plucks", "Record"] { tab.click(control) }
  pluck_open(tab, 1)
  wait(1s)
  touch_at(tab, 1, 0.5)
  pluck_open(tab, 2)
  tab.click("Practice")
  pluck_open(tab, 1)
  touch_at(tab, 1, 0.5)
  click_note(tab, 1)
  pluck_open(tab, 2)
  wait(3s)
  expect prompt(tab) == "Practice finished, with 0 misses." and heard().last() == "pluck 2 open"
}
