import test_tabs { BrowserTab, css, wait }
import ../helpers {
  SilentSpeaker, chosen_speed, is_on_screen, open_page, open_phone, parts_of_qin, point, prompt,
}
import ../speaker { Speaker }

with test_tabs, Speaker = SilentSpeaker {}

fn open_sized(width: Int, height: Int) -> BrowserTab {
  if width < 640 { return open_phone(width, height) }
  tab = open_page(frame_rate: 4)
  tab.resize(width, height)
  tab
}

// Nothing that's around the qin may lie over it, or off the screen.
fn expect_in_view(tab: BrowserTab, width: Int, height: Int) {
  around =
    tab.bounding_boxes(css(".segmented[aria-label='Left hand'], #prompter p, #prompter button"))
  expect tab.is_visible("Stop")
  qin = parts_of_qin(tab) + tab.bounding_boxes(css(".key-pitch"))
  for part in qin + around { expect is_on_screen(part, width, height) }
  for part in around { expect not qin.any(other => other.overlaps(part)) }
}

test "starting shows the qin, the switch, the note and Stop, and then nothing moves" {
  set_time_limit(120s)
  (width, height) = each((390, 664), (1280, 720))
  tab = open_sized(width, height)
  for start in ["Record", "Play", "Practice"] {
    for scroll in [-3000.0, 3000.0] {
      tab.focus(start)
      tab.scroll_by(css("h1"), 0.0, scroll)
      tab.press("enter")
      expect_in_view(tab, width, height)
      qin = tab.bounding_box(css("#qin"))
      wait(2s)
      tab.click("Stop")
      expect tab.bounding_box(css("#qin")) == qin
    }
  }
}

test "starting doesn't scroll the qin from under a finger" {
  tab = open_sized(1280, 480)
  point(tab, 6, 0.5)
  tab.pointer_down()
  tab.focus("Play")
  for _ in 0..5 { tab.press("down") }
  qin = tab.bounding_box(css("#qin"))
  tab.press("enter")
  expect qin.y < 0.0 and tab.is_visible("Stop") and tab.bounding_box(css("#qin")) == qin
  tab.pointer_up()
  tab.press("enter")
  expect tab.bounding_box(css("#qin")).y >= -1.0
}

test "a pass, a miss and Stop leave the qin where Practice put it" {
  (width, height) = each((390, 664), (1280, 720))
  tab = open_sized(width, height)
  for control in ["The study", "Practice"] { tab.click(control) }
  qin = tab.bounding_box(css("#qin"))
  expect is_on_screen(tab.bounding_box(css(".awaited.open")), width, height)
  for (key, said) in [
    ("t", "C2 open, string 1 | Note 1 of 34. Play it at the mark."),
    ("1", "F2 open, string 3 | Note 2 of 34. Play it at the mark."),
    ("7", "F2 open, string 3 | Miss 1: you played D3, open."),
  ] {
    tab.press(key)
    expect prompt(tab) == said and tab.bounding_box(css("#qin")) == qin
    expect_in_view(tab, width, height)
  }

  tab.click("Stop")
  expect prompt(tab) == "Practice stopped, with 1 miss." and tab.bounding_box(css("#qin")) == qin
}

test "a change of speed leaves Practice and the qin where they were" {
  (width, height) = each((390, 664), (1280, 720))
  tab = open_sized(width, height)
  tab.click("Practice")
  for key in ["1", "7"] { tab.press(key) }

  // On a phone she has to scroll to the speeds.
  tab.focus("Quarter")
  qin = tab.bounding_box(css("#qin"))
  tab.click("Quarter")
  expect chosen_speed(tab) == "Quarter" and tab.bounding_box(css("#qin")) == qin
  expect prompt(tab) == "F2 open, string 3 | Miss 1: you played D3, open."
  tab.press("3")
  expect prompt(tab) == "G2 open, string 4 | Note 3 of 34. Play it at the mark."
}
