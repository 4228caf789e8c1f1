import test_tabs { BrowserTab, becomes_true, css, role, wait }
import ./helpers {
  SilentSpeaker, chosen_name, heard, listed, open_page, prompt, record_open, record_three_notes,
  three_notes, written,
}
import ./speaker { Speaker }

with test_tabs, Speaker = SilentSpeaker {}

const twelve: List<Text> = List.filled_by(12, index => "Phrase {index + 1}")

test "with twelve kept, Record is refused, even if it ends the twelfth" {
  set_time_limit(120s)
  tab = open_page()
  for _ in 0..12 {
    tab.click("Record")
    tab.press("1")
  }

  expect not tab.is_visible(role(:alert))
  for _ in 0..2 {
    tab.click("Record")
    tab.press("2")
    expect tab.texts(role(:alert))
      == ["There's only room for twelve phrases. Delete one to record another."]
    expect listed(tab)[1..] == twelve and not tab.is_visible("Stop")
    tab.reload()
  }

  tab.click("Phrase 3")
  delete_chosen(tab)
  record_open(tab, 2)
  expect chosen_name(tab) == "Phrase 3"
    and listed(tab)[1..] == twelve[..2] + twelve[3..] + ["Phrase 3"]
}

fn delete_chosen(tab: BrowserTab) {
  tab.click("Delete")
  tab.click(css("dialog button", text: "Delete"))
}

test "a phrase is deleted only once that's confirmed, which ends Play" {
  tab = open_page()
  record_open(tab, 1)
  record_three_notes(tab)
  tab.click("Delete")
  expect tab.is_visible("Delete “Phrase 2”?")
  tab.click("Cancel")
  expect listed(tab) == ["The study", "Phrase 1", "Phrase 2"]
  tab.click("Play")
  delete_chosen(tab)
  wait(2s)
  expect heard().size == 5 and chosen_name(tab) == "The study"
  expect tab.is_disabled("Delete") and tab.is_disabled("Rename")
  tab.press("2")
  expect heard().last() == "pluck 2 open"
  tab.reload()
  expect listed(tab) == ["The study", "Phrase 1"]
}

// News of another tab's save takes real time, which `wait` skips.
fn expect_listed(tab: BrowserTab, names: [Text]) {
  expect becomes_true(10s, () => listed(tab) == names)
}

test "a phrase that another tab deletes is left for the study" {
  (first, second) = (open_page(), open_page())
  record_open(first, 1)
  expect_listed(second, ["The study", "Phrase 1"])
  second.click("Phrase 1")
  delete_chosen(second)
  expect_listed(first, ["The study"])
  expect chosen_name(first) == "The study" and written(first).size == 34
}

test "typing a name plays nothing and leaves the hand alone, and the name outlasts a reload" {
  tab = open_page()
  record_three_notes(tab)
  for key in ["t", "escape", "left"] { tab.press(key) }
  tab.click("Rename")
  tab.press("1")
  expect tab.value("Name") == "1"
  tab.press("escape")
  tab.click("Rename")
  tab.type("Name", " ")
  expect tab.is_disabled("Save")
  for key in ["S", "t", "e", "p", "space", "1", "left", "right", "enter"] { tab.press(key) }
  expect listed(tab) == ["The study", "Step 1"] and heard().size == 3
  expect tab.texts(css(".hovering.harmonic .place")) == ["dot 7 · 1/2"]
  tab.reload()
  tab.click("Step 1")
  expect written(tab) == three_notes
}

test "a recording that ends behind a dialog doesn't change which phrase it's about" {
  tab = open_page()
  record_open(tab, 1)
  tab.click("Record")
  tab.press("2")
  is_renaming = each(false, true)
  tab.click(if is_renaming { "Rename" } else { "Delete" })
  wait(61s)
  if is_renaming {
    tab.type("Name", "First")
    tab.click("Save")
    expect listed(tab) == ["The study", "First", "Phrase 2"]
  } else {
    tab.click(css("dialog button", text: "Delete"))
    expect listed(tab) == ["The study", "Phrase 2"]
  }

  expect written(tab) == ["D2 open string 2"]
}

test "the page says if a phrase couldn't be saved, and saves it with the next" {
  tab = open_page()
  tab.set_storage_full(true)
  record_open(tab, 1)
  wait(1s)
  expect prompt(tab) == "Recording stopped. “Phrase 1” couldn't be saved."
  expect tab.has_text(role(:alert), "couldn't be saved") and written(tab) == ["C2 open string 1"]
  tab.set_storage_full(false)
  record_open(tab, 2)
  wait(1s)
  expect not tab.is_visible(role(:alert))
  tab.reload()
  expect listed(tab) == ["The study", "Phrase 1", "Phrase 2"]
}

test "two tabs that record at the same time both keep their phrases" {
  (first, second) = (open_page(), open_page())
  for tab in [first, second] { tab.click("Record") }
  first.press("1")
  second.press("2")
  for tab in [first, second] { tab.click("Stop") }
  for tab in [first, second] { expect_listed(tab, ["The study", "Phrase 1", "Phrase 2"]) }
  expect written(first) == ["C2 open string 1"] and written(second) == ["D2 open string 2"]
}

const saved = `{"name":"Old","turn":1,"phrase":{"notes":[{"at":0,"fingering":{"string":1,"contact":"open"},"moves":[{"at":200,"contact":{"node":{"numerator":1,"denominator":2}}}]}]}}`

test "a damaged phrase is reported and left alone, and the others still open" {
  tab = open_page()
  damaged =
    each("\{", saved.replace(`"at":0`, `"at":300`), saved.replace(`"string":1`, `"string":8`))
  tab.store_file("phrases/a", saved)
  tab.store_file("phrases/b", damaged)
  tab.reload()
  expect tab.texts(role(:alert)) == ["1 saved phrase couldn't be read."]
  tab.click("Old")
  expect written(tab) == ["C2 → C3 open string 1"]
  record_open(tab, 2)
  expect chosen_name(tab) == "Phrase 1" and tab.stored_file("phrases/b")?.text() == damaged
}

test "a Record that's refused ends neither Play nor Practice, and the refusal goes with a phrase" {
  set_time_limit(120s)
  tab = open_page()
  for _ in 0..12 { record_open(tab, 1) }
  for control in ["The study", "Play", "Record"] { tab.click(control) }
  wait(1100ms)
  expect tab.is_visible(role(:alert)) and prompt(tab).ends_with("Note 2 of 34.")
  tab.click("Practice")
  for key in ["1", "7"] { tab.press(key) }
  tab.click("Record")
  expect tab.is_visible(role(:alert)) and prompt(tab).ends_with("Miss 1: you played D3, open.")
  tab.click("Phrase 1")
  delete_chosen(tab)
  expect not tab.is_visible(role(:alert))
}

const saved_with_mutes = `{"name":"Old","turn":1,"phrase":{"notes":[{"at":0,"fingering":{"string":2,"contact":{"between":45360}},"moves":[]},{"at":500,"fingering":{"string":5,"contact":{"pressed":56000}},"moves":[{"at":900,"contact":{"pressed":42000}},{"at":1200,"contact":{"between":45000}}]}]}}`

test "a saved phrase with muted notes is written and played" {
  tab = open_page()
  tab.store_file("phrases/a", saved_with_mutes)
  tab.reload()
  for control in ["Old", "Play"] { tab.click(control) }
  expect written(tab) == ["× muted string 2, dot 7.4", "E3 → A3 → × pressed string 5, dot 9"]
  expect tab.is_visible("×, muted, string 2, dot 7.4")
  wait(2s)
  expect heard() == ["pluck 2 muted", "pluck 5 pressed 0.67", "move 5 pressed 0.50", "move 5 muted"]
}
