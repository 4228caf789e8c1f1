import test_tabs { BrowserTab, css, wait }
import ../helpers {
  SilentSpeaker, heard, open_page, pluck_open, point, press_at, record_three_notes, three_notes,
  touch_at, written,
}
import ../speaker { Speaker }

with test_tabs, Speaker = SilentSpeaker {}

fn lacking(tab: BrowserTab) -> List<Text> { tab.texts(css(".tally, .lacking b")) }

test "three notes in each color, and as they were played" {
  tab = open_page()
  record_three_notes(tab)
  tab.click("Harmonic")
  expect written(tab) == ["C3 harmonic string 1, dot 7", three_notes[1], three_notes[2]]
  expect lacking(tab) == ["1 of 3 lacks the color", "E3"]
  tab.click("Pressed")
  expect written(tab)
    == ["C3 pressed string 1, dot 7", "G3 pressed string 4, dot 7", three_notes[2]]
  expect lacking(tab) == ["0 of 3 lack the color"]
  tab.click("Open")
  expect lacking(tab) == ["2 of 3 lack the color", "G3", "E3"]
  tab.click("As played")
  expect written(tab) == three_notes and tab.count(css(".lacking")) == 0
}

test "Play follows the color, without the vibrato, and a change of color ends it" {
  tab = open_page()
  tab.click("Record")
  touch_at(tab, 1, 2.0 / 3.0)
  wait(1s)
  tab.press("p")
  point(tab, 5, 0.5)
  tab.pointer_down()
  for fraction in [0.503, 0.497, 0.5] {
    wait(100ms)
    point(tab, 5, fraction)
  }

  tab.pointer_up()
  wait(700ms)
  press_at(tab, 6, 0.5)
  tab.click("Stop")
  tab.click("Play")
  tab.click("Harmonic")
  expect not tab.is_visible("Stop")
  expect written(tab)
    == ["G3 harmonic string 1, dot 9", "A3 harmonic string 2, dot 9", "C4 harmonic string 3, dot 9"]
  count = heard().size
  tab.click("Play")
  wait(4s)
  expect heard()[count..] == ["pluck 1 at 2/3", "pluck 2 at 2/3", "pluck 3 at 2/3"]
}

test "the writing follows the tolerance" {
  tab = open_page()
  tab.click("Harmonic")
  tab.click("Record")
  press_at(tab, 5, 1.0 / 3.0)
  tab.click("Stop")
  expect written(tab) == ["E4 harmonic string 1, dot 6"]
  tab.type("Tolerance in cents", "15")
  expect written(tab) == ["E4 harmonic string 5, dot 5"]
  tab.type("Tolerance in cents", "1")
  expect written(tab) == ["E4 pressed string 5, dot 5"]
}

test "a note isn't moved to a string that's in the middle of a slide" {
  tab = open_page()
  tab.click("Record")
  tab.press("p")
  point(tab, 1, 0.75)
  tab.pointer_down()
  wait(1s)
  tab.press("6")
  for fraction in [0.6, 0.5, 0.6, 2.0 / 3.0] {
    wait(100ms)
    point(tab, 1, fraction)
  }

  tab.pointer_up()
  tab.click("Stop")
  for coloring in ["As played", "Harmonic"] {
    tab.click(coloring)
    expect written(tab) == ["F2 → C3 → G2 pressed string 1, dot 10", "C3 open string 6"]
  }
}

test "a note isn't moved to a string that's about to be plucked" {
  (gap, wanted) = each((50ms, "C3 open string 6"), (1s, "C3 harmonic string 1, dot 7"))
  tab = open_page()
  tab.click("Record")
  pluck_open(tab, 6)
  wait(gap)
  pluck_open(tab, 1)
  tab.click("Stop")
  tab.click("Harmonic")
  expect written(tab) == [wanted, "C2 open string 1"]
}

test "the study's tally, which doesn't move the tolerance" {
  tab = open_page()
  for width in [390, 700, 1000, 1280] {
    tab.resize(width, 2400)
    tab.click("Harmonic")
    slider = tab.bounding_box("Tolerance in cents")
    expect lacking(tab)[0] == "8 of 34 lack the color" and lacking(tab).size == 9
    tab.click("Pressed")
    expect lacking(tab) == ["1 of 34 lacks the color", "C2"]
    tab.click("As played")
    expect tab.bounding_box("Tolerance in cents") == slider
    expect not tab.overflows_horizontally(css("html"))
  }
}
