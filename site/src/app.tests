import test_tabs { css, open_tab, wait }
import ./helpers { SilentSpeaker, click_string, heard, open_page, readout }

with test_tabs, Speaker = SilentSpeaker {}

test "the README's first steps go as it says" {
  set_time_limit(120s)
  tab = open_page()
  tab.press("1")
  expect readout(tab).headline() == "C2: Open string 1"
  click_string(tab, 1, 0.5)
  expect readout(tab).headline() == "C3: Harmonic 2 of string 1"
  tab.click("Echo C3 in other colors")
  expect tab.count(css(".mark")) == 7
  wait(8s)
  expect heard()[2..].filter(it => it.starts_with("pluck")) == [
    "pluck 6 open", "pluck 1 at 1/2", "pluck 1 pressed 0.50", "pluck 2 pressed 0.56",
    "pluck 3 pressed 0.66", "pluck 4 pressed 0.75", "pluck 5 pressed 0.84",
  ]
  tab.press("6")
  expect readout(tab).headline() == "C3: Open string 6"
  tab.click("Press and slide")
  click_string(tab, 3, 2.0 / 3.0)
  expect readout(tab).headline() == "C3: Pressed, on string 3"
}

test "a number key plucks its string, which rings and comes to rest" {
  tab = open_page()
  expect tab.texts(css(".key-pitch")) == ["C2", "D2", "F2", "G2", "A2", "C3", "D3"]
  tab.press("3")
  expect tab.texts(css(".moving .key-pitch")) == ["F2"]
  expect heard() == ["pluck 3 open"]
  wait(30s)
  expect tab.count(css(".moving")) == 0
}

test "a key that's held down plucks once" {
  tab = open_page()
  tab.key_down("3")
  wait(30s)
  tab.key_repeat("3")
  expect tab.count(css(".moving")) == 0
}

test "a key of the top row plucks once, whether it types a digit or a sign" {
  tab = open_tab("/")
  for key in ["5", "$", "shift+3", "ctrl+2", "alt+2", "meta+2"] { tab.press(key) }
  expect heard() == ["pluck 5 open", "pluck 4 open", "pluck 3 open"]
}

test "the dialog says which dots give how many loops, and the keys work after it closes" {
  tab = open_tab("/")
  tab.click("About")
  expect tab.texts(css(".about li small"))
    == ["dot 7", "dots 5, 9", "dots 4, 10", "dots 3, 6, 8, 11", "dots 2, 12", "dots 1, 13"]
  tab.press("1")
  tab.click("Close")
  tab.press("2")
  expect heard() == ["pluck 2 open"]
}

test "nothing that's done at random breaks the page" {
  set_time_limit(120s)
  tab = open_page(frame_rate: 4)
  tab.run_random_steps(60)
}
