import test_tabs { BrowserTab, css, open_tab, wait }
import ../helpers { SilentSpeaker, heard, is_on_screen, open_page, open_phone, parts_of_qin }
import ../speaker { Speaker }

with test_tabs, Speaker = SilentSpeaker {}

fn scroll_to_qin(tab: BrowserTab) {
  tab.scroll_by(css("h1"), 0.0, tab.bounding_box(css("#qin")).y)
}

test "a phone shows three loops, the numbers, the dots and the mode switch together" {
  tab = open_phone(390, 664)
  scroll_to_qin(tab)
  qin = tab.bounding_box(css(".instrument"))
  string = tab.bounding_box(css(`[data-string="5"] .wave`))
  tab.finger_down(css(".instrument"), string.x - qin.x, string.y + string.height / 3.0 - qin.y)
  tab.finger_up()
  wait(1s)
  expect heard() == ["pluck 5 at 1/3"]
  for part in parts_of_qin(tab) + tab.bounding_boxes(css(".moving .loops, .segmented")) {
    expect is_on_screen(part, 390, 664)
  }
}

test "on any phone the strings fit with the switch, and are 500 pixels long and 22 apart" {
  (width, height) = each((320, 664), (360, 664), (390, 664), (390, 800), (430, 664), (639, 664))
  tab = open_phone(width, height)
  scroll_to_qin(tab)
  for part in parts_of_qin(tab) + [tab.bounding_box(css(".segmented"))] {
    expect is_on_screen(part, width, height)
  }

  // The strings lean toward the fourth, and are closest at the nut.
  var ends = List<F64>()
  for index, string in tab.bounding_boxes(css(".wave")) {
    expect string.height >= 500.0
    ends.push(if index < 3 { string.x + string.width } else { string.x })
  }

  for index in 1..7 { expect ends[index] - ends[index - 1] >= 22.0 }
}

test "however a phone is scrolled, the mode switch covers no part of the qin" {
  set_time_limit(120s)
  (width, height) = each((320, 480), (390, 664), (390, 800))
  tab = open_phone(width, height)
  for _ in 0..20 {
    switch = tab.bounding_box(css(".segmented"))
    expect not parts_of_qin(tab).any(part => part.overlaps(switch))
    tab.press("down")
  }

  // By now the strings have gone off the top.
  expect tab.bounding_box(css("#qin")).y < -500.0
}

fn hint(tab: BrowserTab) -> Text { tab.texts(css(".hint")).join("") }

test "the hint says that the piano has the arrows, and Escape gives them back to the hand" {
  tab = open_tab("/")
  tab.click("C3")
  expect hint(tab) == "The arrows choose a note. Escape gives them back to the hand."
  for key in ["escape", "left", "1"] { tab.press(key) }
  expect tab.is_visible("Harmonic 2 of string 1") and tab.is_visible("7 ways to play C3")
}

// What an arrow might change, and the part of the page that shows it.
table Setting | selector: Str {
  place       | ".place"
  note        | ".ways h2"
  tolerance   | ".tolerance span"
}

fn settings(tab: BrowserTab) -> List<Text> {
  Setting.all.map(setting => tab.texts(css(setting.selector)).join(""))
}

type FocusMove = to_piano | to_tolerance | by_tab | to_button | by_escape

fn move_focus(tab: BrowserTab, move: FocusMove) {
  match move {
    :to_piano => tab.click("C3")
    :to_tolerance => tab.focus("Tolerance in cents")
    :by_tab => tab.press("tab")
    :to_button => tab.click("Touch lightly")
    :by_escape => tab.press("escape")
  }
}

test "wherever the focus goes, an arrow does what the hint says, and nothing else" {
  set_time_limit(120s)
  tab = if each(false, true) {
    open_phone(390, 664, frame_rate: 1)
  } else {
    open_page(frame_rate: 1)
  }

  for first in FocusMove.all {
    for second in FocusMove.all {
      for move in [first, second] { move_focus(tab, move) }
      (said, before) = (hint(tab), settings(tab))
      promised: Setting = if said.contains("choose a note") {
        :note
      } else if said.contains("tolerance") {
        :tolerance
      } else {
        :place
      }

      expect said.contains("Escape gives them back to the hand") == (promised != :place)
      tab.press("left")
      after = settings(tab)
      for index, setting in Setting.all {
        expect (after[index] != before[index]) == (setting == promised)
      }

      // Escape takes the hand away, and leaves the note and the tolerance.
      tab.press("escape")
      expect settings(tab) == ["", after[1], after[2]] and not hint(tab).contains("Escape")
    }
  }
}

test "a change of hint doesn't move the piano" {
  tab = open_tab("/")
  for width in [390, 700, 1000, 1280] {
    tab.resize(width, 1800)
    piano = tab.bounding_box(css(".piano"))
    for control in ["C2", "Tolerance in cents", "Touch lightly"] {
      tab.focus(control)
      expect tab.bounding_box(css(".piano")) == piano
    }
  }
}
