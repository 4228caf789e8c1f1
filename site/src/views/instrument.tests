import test_tabs { BrowserTab, css, open_tab, wait }
import ../helpers { SilentSpeaker }
import ../speaker { Speaker }

with test_tabs, Speaker = SilentSpeaker {}

// Where the outline of the fourth string's loops pinches to its resting line, which is at 168.
fn still_points(tab: BrowserTab) -> List<Int> {
  outline = tab.attribute(css(`[data-string="4"] .loops`), "d") else ""
  var found = Set<Int>()
  for point in outline.replace("M", "").replace("Z", "").split('L') {
    (x, y) = point.cut(' ')
    if y == "168.0" { found.add(x.to_float()?.round().to_int() else 0) }
  }

  var sorted = List<Int>()
  for x in found { sorted.push(x) }
  sorted.sorted()
}

test "a string that's touched at 3/4 is drawn whole, and then in four loops" {
  tab = open_tab("/")
  for key in ["left", "left", "left", "left", "4"] { tab.press(key) }
  expect still_points(tab) == [46, 1166]
  wait(1200ms)
  expect still_points(tab) == [46, 326, 606, 886, 1166]
  expect tab.attribute(css(`[data-string="4"] .fingertip`), "cx") == "326"
}

test "a pressed string moves only between the finger and the bridge" {
  tab = open_tab("/")
  for key in ["p", "left", "4"] { tab.press(key) }
  wait(200ms)
  expect still_points(tab) == [606, 1166]
}
