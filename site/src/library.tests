import test_tabs { css, role, wait }
import ./helpers { SilentSpeaker, chosen_name, listed, open_page, prompt, record_open, written }
import ./speaker { Speaker }

with test_tabs, Speaker = SilentSpeaker {}

const twelve: List<Text> = List.filled_by(12, index => "Phrase {index + 1}")

test "with twelve kept, Record is refused, even if it ends the twelfth" {
  set_time_limit(120s)
  tab = open_page()
  for _ in 0..12 {
    tab.click("Record")
    tab.press("1")
  }

  expect not tab.is_visible(role(:alert))
  for _ in 0..2 {
    tab.click("Record")
    tab.press("2")
    expect tab.texts(role(:alert))
      == ["There's only room for twelve phrases. Delete one to record another."]
    expect listed(tab)[1..] == twelve and not tab.is_visible("Stop")
    tab.reload()
  }
}

test "the page says if a phrase couldn't be saved, and saves it with the next" {
  tab = open_page()
  tab.set_storage_full(true)
  record_open(tab, 1)
  wait(1s)
  expect prompt(tab) == "Recording stopped. “Phrase 1” couldn't be saved."
  expect tab.has_text(role(:alert), "couldn't be saved") and written(tab) == ["C2 open string 1"]
  tab.set_storage_full(false)
  record_open(tab, 2)
  wait(1s)
  expect not tab.is_visible(role(:alert))
  tab.reload()
  expect listed(tab) == ["The study", "Phrase 1", "Phrase 2"]
}

test "two tabs that record at the same time both keep their phrases" {
  (first, second) = (open_page(), open_page())
  for tab in [first, second] { tab.click("Record") }
  first.press("1")
  second.press("2")
  for tab in [first, second] { tab.click("Stop") }
  wait(1s)
  for tab in [first, second] { expect listed(tab) == ["The study", "Phrase 1", "Phrase 2"] }
  expect written(first) == ["C2 open string 1"] and written(second) == ["D2 open string 2"]
}

const saved = `{"name":"Old","turn":1,"phrase":{"notes":[{"at":0,"fingering":{"string":1,"contact":"open"},"moves":[{"at":200,"contact":{"node":{"numerator":1,"denominator":2}}}]}]}}`

test "a damaged phrase is reported and left alone, and the others still open" {
  tab = open_page()
  damaged =
    each("\{", saved.replace(`"at":0`, `"at":300`), saved.replace(`"string":1`, `"string":8`))
  tab.store_file("phrases/a", saved)
  tab.store_file("phrases/b", damaged)
  tab.reload()
  expect tab.texts(role(:alert)) == ["1 saved phrase couldn't be read."]
  tab.click("Old")
  expect written(tab) == ["C2 → C3 open string 1"]
  record_open(tab, 2)
  expect chosen_name(tab) == "Phrase 1" and tab.stored_file("phrases/b")?.text() == damaged
}
