import test_tabs { BrowserTab, css, open_tab, wait }
import ../helpers { Readout, SilentSpeaker, click_string, open_page, press_at, readout }
import ../speaker { Speaker }

with test_tabs, Speaker = SilentSpeaker {}

fn favored(tab: BrowserTab) -> Text { tab.texts(css(".spectrum .favored")).join(" ") }

fn tall_bars(tab: BrowserTab) -> Text {
  tab.texts(css(`.spectrum li:has(.bar:not([style*=" 0%"]))`)).join(" ")
}

test "an open string has all of its harmonics" {
  tab = open_tab("/")
  expect tab.is_visible("Nothing played yet") and tall_bars(tab) == ""
  tab.press("5")
  expect readout(tab) == Readout { name: "A2", title: "Open string 5", tuning: "110.0 Hz, in tune" }
  expect tall_bars(tab) == "1 2 3 4 5 6 7 8 9 10 11 12 13 14 15 16"
}

test "a touch at 3/5 leaves the multiples of 5" {
  tab = open_tab("/")
  click_string(tab, 5, 0.6)
  wait(400ms)
  expect readout(tab)
    == Readout { name: "C♯5", title: "Harmonic 5 of string 5", tuning: "550.0 Hz, 14 cents flat" }
  expect favored(tab) == "5 10 15" and tall_bars(tab) == "5 10 15"
  expect tab.is_visible(
    "A touch at 3/5 (dot 8) divides the string into 5 loops, and only harmonics 5, 10, 15… ring on."
  )
}

test "a touch between nodes leaves none" {
  tab = open_tab("/")
  click_string(tab, 2, 0.54)
  wait(400ms)
  expect readout(tab)
    == Readout { name: "×", title: "Muted, on string 2", tuning: "No clear pitch" }
  expect favored(tab) == "" and tall_bars(tab) == ""
}

test "pressing at 2/3 raises a string by a fifth" {
  tab = open_tab("/")
  for key in ["p", "left", "left", "left", "5"] { tab.press(key) }
  expect readout(tab)
    == Readout { name: "E3", title: "Pressed, on string 5", tuning: "165.0 Hz, 2 cents sharp" }
  expect tab.has_text(css(".explanation"), "(dot 9) leaves 67% of the string")
}

test "the qin, the readout and About name a press beyond the end dots alike" {
  (fraction, name) = each((0.1125, "dot 0.90"), (0.9375, "dot 13.5"))
  tab = open_tab("/")
  tab.press("p")
  click_string(tab, 5, fraction)
  expect tab.texts(css(".place")) == [name] and tab.has_text(css(".explanation"), "({name})")
  tab.click("About")
  expect tab.has_text(css(".about"), "“{name}” is")
}

test "two touches on one pluck leave what both of them spare" {
  tab = open_tab("/")
  tab.click("A click also plucks")
  tab.press("5")
  click_string(tab, 5, 0.5)
  click_string(tab, 5, 1.0 / 3.0)
  expect readout(tab)
    == Readout { name: "E5", title: "Harmonic 6 of string 5", tuning: "660.0 Hz, 2 cents sharp" }
  expect favored(tab) == "6 12"
}

test "a touch that comes after its harmonics have died away is muted" {
  tab = open_page()
  tab.click("A click also plucks")
  tab.press("5")
  wait(6s)
  click_string(tab, 5, 0.125)
  wait(1s)
  expect tall_bars(tab) == ""
  expect readout(tab)
    == Readout { name: "×", title: "Muted, on string 5", tuning: "No clear pitch" }
  expect tab.is_visible("The finger caught all that was still ringing. Pluck the string again.")
}

test "a press above the piano's notes is named, and can't be echoed" {
  tab = open_tab("/")
  press_at(tab, 7, 0.101)
  expect tab.texts(css(".place")) == ["dot 0.81"] and readout(tab).name == "F♯6"
  expect tab.is_disabled("Echo it in other colors")
}
