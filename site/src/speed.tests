// The choice of speed, on the page.
import test_tabs { css, wait }
import ./helpers {
  SilentSpeaker, chosen_speed, click_note, heard, open_page, pluck_open, point, prompt, readout,
  record_open, record_three_notes, three_notes, touch_at, written,
}
import ./speaker { Speaker }

with test_tabs, Speaker = SilentSpeaker {}

// Expects one gesture to have just been heard, and each of the rest within 10 ms of its time.
fn expect_played(wanted: [(Duration, Text)]) {
  first = heard().size - 1
  var now = 0ms
  for index, (at, _) in wanted {
    if index == 0 { continue }
    wait(at - 10ms - now)
    expect heard().size == first + index
    wait(20ms)
    now = at + 10ms
    expect heard().size == first + index + 1
  }

  expect heard()[first..] == wanted.map(it => it.1)
}

test "Play keeps the rhythm and the writing at each speed, and the current note keeps step" {
  tab = open_page()
  record_three_notes(tab)
  for (speed, second, third) in [("Half", 1s, 3s), ("Quarter", 2s, 6s), ("Full", 500ms, 1500ms)] {
    for control in [speed, "Play"] { tab.click(control) }
    expect_played([
      (0s, "pluck 6 open"),
      (second, "pluck 4 at 1/2"),
      (third, "pluck 5 pressed 0.67"),
    ])
    expect written(tab) == three_notes
  }

  for control in ["Half", "Play"] { tab.click(control) }
  wait(2s)
  expect prompt(tab) == "G3 harmonic, string 4, dot 7 | Note 2 of 3."
}

test "a slide is slowed, in Play and in a clicked note" {
  tab = open_page()
  tab.click("Record")
  tab.press("p")
  point(tab, 5, 2.0 / 3.0)
  tab.pointer_down()
  wait(500ms)
  point(tab, 5, 0.5)
  tab.pointer_up()
  tab.click("Stop")
  for (speed, arrival) in [("Half", 1s), ("Quarter", 2s)] {
    tab.click(speed)
    if speed == "Half" { tab.click("Play") } else { click_note(tab, 1) }
    expect readout(tab).name == "E3"
    expect_played([(0s, "pluck 5 pressed 0.67"), (arrival, "move 5 pressed 0.50")])
    expect readout(tab).name == "A3" and written(tab) == ["E3 → A3 pressed string 5, dot 9"]
  }
}

test "keys and clicks are recorded on one clock, whether or not anything has the focus" {
  tab = open_page()
  tab.click("Record")
  tab.press("6")
  wait(50ms)
  pluck_open(tab, 1)
  wait(450ms)
  tab.press("2")
  wait(1s)
  tab.press("3")
  for control in ["Stop", "Quarter", "Play"] { tab.click(control) }
  expect_played([
    (0s, "pluck 6 open"),
    (200ms, "pluck 1 open"),
    (2s, "pluck 2 open"),
    (6s, "pluck 3 open"),
  ])
}

test "a slowed touch still finds its harmonic" {
  tab = open_page()
  for control in ["A click also plucks", "Record"] { tab.click(control) }
  pluck_open(tab, 7)
  wait(1500ms)
  touch_at(tab, 7, 0.125)
  for control in ["Stop", "Quarter", "Play"] { tab.click(control) }
  expect written(tab) == ["D3 → D6 open string 7"]
  wait(5900ms)
  expect readout(tab).name == "D3"
  wait(200ms)
  expect readout(tab).name == "D6"
}

test "her own note fades as ever, even on a string where a slowed slide was under way" {
  tab = open_page()
  tab.click("Quarter")
  click_note(tab, 25)
  tab.press("7")
  wait(20s)
  expect tab.count(css(".moving")) == 0
  expect Speaker.play.calls.map(call => call.args.gesture.speed) == [:quarter, :full]
}

test "a slowed note that's cut short stays where it is, and fades as usual" {
  tab = open_page()
  tab.click("Quarter")
  click_note(tab, 25)
  tab.press("1")
  if each(false, true) {
    tab.click("Full")
    expect readout(tab).name == "C2"
  } else {
    click_note(tab, 1)
  }

  wait(15s)
  expect heard()[..3] == ["pluck 7 pressed 0.67", "pluck 1 open", "move 7 pressed 0.67"]
  expect tab.texts(css(".moving .key-name")) == ["1"]
}

test "the speed frees no string for recoloring" {
  tab = open_page()
  tab.click("Record")
  pluck_open(tab, 6)
  wait(50ms)
  pluck_open(tab, 1)
  for control in ["Stop", "Quarter", "Harmonic", "Play"] { tab.click(control) }
  expect written(tab) == ["C3 open string 6", "C2 open string 1"]
  expect_played([(0s, "pluck 6 open"), (200ms, "pluck 1 open")])
}

test "the speed stays chosen until a reload, and only a change of it ends Play" {
  tab = open_page()
  expect chosen_speed(tab) == "Full"
  tab.click("Half")
  record_open(tab, 2)
  for control in ["The study", "Play", "Half"] { tab.click(control) }
  expect chosen_speed(tab) == "Half"
  expect_played([
    (0s, "pluck 1 open"),
    (2040ms, "pluck 3 open"),
    (2720ms, "pluck 4 open"),
    (3400ms, "pluck 6 open"),
  ])
  tab.click("Quarter")
  wait(10s)
  expect heard().size == 5 and not tab.is_visible("Stop")
  tab.reload()
  expect chosen_speed(tab) == "Full"
}

test "a change of speed ends a clicked note" {
  tab = open_page()
  click_note(tab, 25)
  tab.click("Half")
  wait(5s)
  expect heard() == ["pluck 7 pressed 0.67"]
}

test "Listen and an echo keep their own pace, and go on through a change of speed" {
  tab = open_page()
  for control in ["Quarter", "Listen", "Half"] { tab.click(control) }
  expect_played([(0s, "pluck 1 open"), (1020ms, "pluck 3 open")])
  for control in ["Quarter", "C3", "Echo them all", "Half"] { tab.click(control) }
  count = heard().size
  wait(1090ms)
  expect heard().size == count
  wait(20ms)
  expect heard()[count..] == ["move 6 muted", "pluck 1 at 1/2"]
}

test "a recording goes on through a change of speed, and keeps its own time" {
  tab = open_page()
  for control in ["Quarter", "Record"] { tab.click(control) }
  tab.press("1")
  tab.click("Half")
  wait(1s)
  tab.press("2")
  wait(58_900ms)
  expect prompt(tab) == "Recording: 2 of up to 64 notes."
  wait(150ms)
  expect prompt(tab) == "Recording ended by itself, after 60 seconds. It's kept as “Phrase 1”."
  for control in ["Full", "Play"] { tab.click(control) }
  expect_played([(0s, "pluck 1 open"), (1s, "pluck 2 open")])
}

test "a slowed note has faded as far, at the same point of its slide" {
  (speed, pause) = each(("Full", 250ms), ("Half", 500ms), ("Quarter", 1s))
  tab = open_page(frame_rate: 20)
  tab.click(speed)
  click_note(tab, 25)
  wait(pause + 1ms)

  // That's 60% of the level that it was plucked with.
  expect tab.attribute(css(".spectrum li:first-child .bar"), "style") == "height: 93%;"
}
