import test_tabs { css, open_tab, wait }
import ./helpers { SilentSpeaker, click_string, heard, point, touch_at, written, x_at, y_of }
import ./speaker { Speaker }

with test_tabs, Speaker = SilentSpeaker {}

test "a key plucks under the resting pointer, and an open string once the pointer has left" {
  tab = open_tab("/")
  point(tab, 1, 0.337)
  expect tab.texts(css(".place")) == ["dot 5 · 1/3"]
  expect tab.texts(css(".key-pitch")) == ["G3", "A3", "C4", "D4", "E4", "G4", "A4"]
  tab.press("6")
  point(tab, 1, 0.53)
  tab.press("5")
  point(tab, 1, 3.0 / 7.0)
  expect tab.texts(css(".place")) == ["no dot · 3/7"]
  tab.hover(css("h1"))
  tab.press("6")
  expect heard() == ["pluck 6 at 1/3", "pluck 5 muted", "pluck 6 open"]
}

test "a click plays a harmonic at a dot, a muted note beside it, and an open string by the bridge" {
  tab = open_tab("/")
  click_string(tab, 7, 0.75)
  click_string(tab, 1, 0.77)
  click_string(tab, 2, 0.04)
  expect heard() == ["pluck 7 at 3/4", "pluck 1 muted", "pluck 2 open"]
}

test "a sweep across the strings plays each of them" {
  tab = open_tab("/")
  point(tab, 5, 0.5)
  tab.pointer_down()
  point(tab, 2, 0.502)
  expect heard() == ["pluck 5 at 1/2", "pluck 4 at 1/2", "pluck 3 at 1/2", "pluck 2 at 1/2"]
}

test "a pressed finger slides along its own string, and leaves the others open" {
  tab = open_tab("/")
  tab.click("Press and slide")
  point(tab, 4, 0.7)
  tab.pointer_down()
  point(tab, 6, 0.6)
  tab.press("4")
  tab.press("1")
  point(tab, 6, 0.01)
  tab.pointer_up()
  point(tab, 6, 0.5)
  expect heard() == [
    "pluck 4 pressed 0.70",
    "move 4 pressed 0.60",
    "pluck 4 pressed 0.60",
    "pluck 1 open",
    "move 4 pressed 0.10",
  ]
}

test "with plucking turned off, a click only touches a string that's already ringing" {
  tab = open_tab("/")
  tab.click("A click also plucks")
  tab.press("3")
  click_string(tab, 2, 0.5)
  click_string(tab, 3, 0.5)
  expect heard() == ["pluck 3 open", "move 3 at 1/2"]
}

test "the keyboard alone plays all three colors" {
  tab = open_tab("/")
  for key in ["left", "left", "1", "p", "right", "2", "t", "right", "3", "escape", "4"] {
    tab.press(key)
  }

  expect heard() == ["pluck 1 at 3/5", "pluck 2 pressed 0.50", "pluck 3 at 2/5", "pluck 4 open"]
}

test "one finger holds a string while another plucks it, until the touch is interrupted" {
  tab = open_tab("/")
  tab.click("A click also plucks")
  tab.finger_down(css("#qin"), x_at(0.512), y_of(4), finger: 1)
  tab.finger_down(css("#qin"), x_at(0.04), y_of(4), finger: 2)
  expect tab.count(css(".held")) == 1
  tab.cancel_touch()
  expect tab.count(css(".held")) == 0
  tab.press("4")
  expect heard() == ["pluck 4 at 1/2", "pluck 4 open"]
}

test "a finger lifts when the window is left, and a right click puts none down" {
  tab = open_tab("/")
  tab.right_click(css("#qin"))
  point(tab, 4, 0.5)
  tab.pointer_down()
  tab.hide()
  tab.show()
  point(tab, 6, 0.5)
  expect heard() == ["pluck 4 at 1/2"]
}

test "a mouse has a node within 0.8% of the string, whether it hovers, clicks or drags" {
  tab = open_tab("/")
  for fraction in [0.491, 0.493, 0.507, 0.509] {
    point(tab, 4, fraction)
    tab.press("1")
    click_string(tab, 4, fraction)
  }

  expect heard() == [
    "pluck 1 muted", "pluck 4 muted", "pluck 1 at 1/2", "pluck 4 at 1/2", "pluck 1 at 1/2",
    "pluck 4 at 1/2", "pluck 1 muted", "pluck 4 muted",
  ]
  tab.pointer_down()
  for fraction in [0.507, 0.493, 0.491] { point(tab, 4, fraction) }
  expect heard()[8..] == ["pluck 4 muted", "pluck 4 at 1/2", "move 4 muted"]
}

test "a finger has a node within 1.5% of the string, whether it taps or drags" {
  tab = open_tab("/")
  for fraction in [0.484, 0.486, 0.514, 0.516] {
    tab.finger_down(css("#qin"), x_at(fraction), y_of(4))
    tab.finger_up()
  }

  expect heard() == ["pluck 4 muted", "pluck 4 at 1/2", "pluck 4 at 1/2", "pluck 4 muted"]
  tab.finger_down(css("#qin"), x_at(0.514), y_of(4))
  tab.finger_move(css("#qin"), x_at(0.486), y_of(4))
  expect heard()[4..] == ["pluck 4 at 1/2"]

  // A finger slides in eight moves, and each that's out of reach damps the string again.
  tab.finger_move(css("#qin"), x_at(0.484), y_of(4))
  expect Set.of(heard()[5..]) == Set.of(["move 4 muted"])
}

test "a finger that lands between dot 1, the first seventh and dot 2 gives a muted note" {
  tab = open_tab("/")
  for fraction in [0.125, 0.134, 0.143, 0.155, 0.167] {
    tab.finger_down(css("#qin"), x_at(fraction), y_of(4))
    tab.finger_up()
  }

  expect heard()
    == ["pluck 4 at 1/8", "pluck 4 muted", "pluck 4 at 1/7", "pluck 4 muted", "pluck 4 at 1/6"]
}

test "a string that's still ringing after the tab was hidden can be muted" {
  tab = open_tab("/")
  tab.click("A click also plucks")
  tab.press("1")
  wait(50ms)
  tab.hide()
  wait(6s)
  tab.show()
  wait(50ms)
  click_string(tab, 1, 0.54)
  expect heard() == ["pluck 1 open", "move 1 muted"]
}

test "a place has one name on the qin, by the left hand's mode, and may be written by another" {
  tab = open_tab("/")
  point(tab, 4, 0.54)
  expect tab.texts(css(".place")) == ["between nodes"]
  expect tab.texts(css(".key-pitch")) == List<Text>.filled(7, "×")
  tab.press("p")
  expect tab.texts(css(".place")) == ["dot 7.4"]
  expect tab.texts(css(".key-pitch")) == ["B2", "C♯3", "E3", "F♯3", "A♭3", "B3", "C♯4"]
  tab.click("Record")
  touch_at(tab, 4, 3.0 / 7.0)
  expect tab.texts(css(".place")) == ["no dot · 3/7"]
  tab.click("Stop")
  expect written(tab) == ["F5 harmonic string 4, dot 6.3"]
}
