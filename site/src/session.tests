import test_tabs { BrowserTab, css, open_tab, wait }
import ./helpers { SilentSpeaker, heard, prompt }
import ./speaker { Speaker }

with test_tabs, Speaker = SilentSpeaker {}

fn open_page() -> BrowserTab {
  tab = open_tab("/")
  tab.set_frame_rate(2)
  tab
}

fn marked(tab: BrowserTab) -> List<Text> { tab.texts(css(".written[aria-current=true] b")) }

test "Play marks each note in its turn, keeps it in sight, and ends by itself" {
  tab = open_page()
  tab.click("Play")
  expect marked(tab) == ["C2"] and prompt(tab) == "C2 open, string 1 | Note 1 of 34"
  wait(1100ms)
  expect marked(tab) == ["F2"] and heard() == ["pluck 1 open", "pluck 3 open"]
  wait(16s)
  expect prompt(tab) == "A3 → C4 → A3 pressed, string 7, dot 9 | Note 25 of 34"
  (note, staff) =
    (tab.bounding_box(css(".written[aria-current=true]")), tab.bounding_box(css(".staff")))
  expect staff.x <= note.x <= staff.x + staff.width - note.width
  expect tab.is_visible("Stop")
  wait(15s)
  expect heard().count(it => it.starts_with("pluck")) == 34
  expect marked(tab).is_empty() and not tab.is_visible("Stop")
  expect tab.count(css(".coach .done")) == 0
}

test "Play ends at Stop, or a change of tolerance" {
  tab = open_page()
  tab.click("Play")
  if each(false, true) { tab.click("Stop") } else { tab.type("Tolerance in cents", "3") }
  wait(3s)
  expect heard() == ["pluck 1 open"] and marked(tab).is_empty()
}

test "Play, Listen and an echo stop one another" {
  tab = open_page()
  other = each("Listen", "Echo them all")
  tab.click("D2")
  tab.click("Play")
  tab.click(other)
  expect marked(tab).is_empty() and not tab.is_visible(other)
  tab.click("Play")
  expect marked(tab) == ["C2"] and tab.is_visible(other)
  count = heard().size
  wait(1200ms)
  expect heard()[count..] == ["pluck 3 open"]
}
