import test_tabs { css, open_tab, wait }
import ../helpers { SilentSpeaker, click_note, heard, open_page, readout, written }
import ../speaker { Speaker }

with test_tabs, Speaker = SilentSpeaker {}

test "the study is written out" {
  notes = written(open_tab("/"))
  expect notes.size == 34
  expect notes[..6] == [
    "C2 open string 1", "F2 open string 3", "G2 open string 4", "C3 open string 6",
    "F2 open string 3", "F3 harmonic string 3, dot 7",
  ]
  expect notes[23..26] == [
    "F3 → G3 pressed string 7, dot 12.2",
    "A3 → C4 → A3 pressed string 7, dot 9",
    "G3 → F3 pressed string 6, dot 9",
  ]
}

test "clicking a note plays it, with its slide, and doesn't count toward the lesson" {
  tab = open_page()
  click_note(tab, 6)
  click_note(tab, 25)
  expect heard() == ["pluck 3 at 1/2", "pluck 7 pressed 0.67"]
  wait(700ms)
  expect readout(tab).name == "C4"
  wait(3s)
  expect readout(tab).name == "A3" and heard().size == 42
  expect tab.count(css(".coach .done")) == 0
}

test "a written note's slide leaves alone a string that she has since plucked" {
  tab = open_page()
  click_note(tab, 25)
  tab.press("7")
  wait(3s)
  expect heard() == ["pluck 7 pressed 0.67", "pluck 7 open"]
}
