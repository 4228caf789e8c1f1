import test_tabs { BrowserTab, css, open_tab, wait }
import ../helpers { SilentSpeaker, is_on_screen, open_phone, parts_of_qin, point }
import ../speaker { Speaker }

with test_tabs, Speaker = SilentSpeaker {}

fn open_sized(width: Int, height: Int) -> BrowserTab {
  if width < 640 { return open_phone(width, height) }
  tab = open_tab("/")
  tab.resize(width, height)
  tab.set_frame_rate(4)
  tab
}

// Nothing that's around the qin may lie over it, or off the screen.
fn expect_in_view(tab: BrowserTab, width: Int, height: Int) {
  around =
    tab.bounding_boxes(css(".segmented[aria-label='Left hand'], #prompter p, #prompter button"))
  expect tab.is_visible("Stop")
  qin = parts_of_qin(tab) + tab.bounding_boxes(css(".key-pitch"))
  for part in qin + around { expect is_on_screen(part, width, height) }
  for part in around { expect not qin.any(other => other.overlaps(part)) }
}

test "starting shows the qin, the switch, the note and Stop, and then nothing moves" {
  set_time_limit(120s)
  (width, height) = each((390, 664), (1280, 720))
  tab = open_sized(width, height)
  for start in ["Record", "Play"] {
    for scroll in [-3000.0, 3000.0] {
      tab.focus(start)
      tab.scroll_by(css("h1"), 0.0, scroll)
      tab.press("enter")
      expect_in_view(tab, width, height)
      qin = tab.bounding_box(css("#qin"))
      wait(2s)
      tab.click("Stop")
      expect tab.bounding_box(css("#qin")) == qin
    }
  }
}

test "starting doesn't scroll the qin from under a finger" {
  tab = open_sized(1280, 480)
  point(tab, 6, 0.5)
  tab.pointer_down()
  tab.focus("Play")
  for _ in 0..5 { tab.press("down") }
  qin = tab.bounding_box(css("#qin"))
  tab.press("enter")
  expect qin.y < 0.0 and tab.is_visible("Stop") and tab.bounding_box(css("#qin")) == qin
  tab.pointer_up()
  tab.press("enter")
  expect tab.bounding_box(css("#qin")).y >= -1.0
}
