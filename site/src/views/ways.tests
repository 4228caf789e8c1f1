import test_tabs { BrowserTab, css, open_tab }
import ../helpers { SilentSpeaker, click_string, heard, open_page, pluck_fifth_string, readout }
import ../rules/fingering { Color }
import ../rules/pitch { note_name }
import ../rules/ways { ways_to_play }
import ../rules/words { place_in_ways }
import ../speaker { Speaker }

with test_tabs, Speaker = SilentSpeaker {}

fn listed(tab: BrowserTab, color: Str) -> List<Text> {
  tab.texts(css(".family.{color} .way > span"))
}

test "choosing a note lists its ways, and plays the first" {
  tab = open_tab("/")
  tab.click("D3")
  expect tab.is_visible("8 ways to play D3")
  expect listed(tab, "open") == ["String 7, open"]
  expect listed(tab, "harmonic") == ["String 2, dot 7"]
  expect listed(tab, "pressed") == [
    "String 1, dot 6.4",
    "String 2, dot 7",
    "String 3, dot 7.9",
    "String 4, dot 9",
    "String 5, dot 10",
    "String 6, dot 13.1",
  ]
  tab.click("harmonic, string 2, dot 7, 2 cents flat")
  expect tab.texts(css(".sounding > span")) == ["String 2, dot 7"]
  tab.click("D3")
  expect heard() == ["pluck 7 open", "pluck 2 at 1/2", "pluck 7 open"]
}

test "the third string's fifth harmonics are offered at 22 cents, and not at 21" {
  tab = open_tab("/")
  tab.click("A4")
  tab.type("Tolerance in cents", "22")
  expect tab.is_visible("In tune within ±22 cents")
  expect listed(tab, "harmonic") == [
    "String 2, dot 2", "String 2, dot 12", "String 3, dot 3", "String 3, dot 6", "String 3, dot 8",
    "String 3, dot 11", "String 5, dot 4", "String 5, dot 10", "String 7, dot 5", "String 7, dot 9",
  ]
  expect tab.count(css(".way", showing: "22 cents flat")) == 4
  tab.type("Tolerance in cents", "21")
  expect listed(tab, "harmonic").size == 6 and tab.count(css(".mark.harmonic")) == 6
}

test "pressed notes beyond the first and last dots have their own directions" {
  tab = open_page(frame_rate: 1)
  for (note, directions) in [
    ("C♯2", "String 1, dot 13.5"),
    ("D2", "String 1, dot 13.1"),
    ("C5", "String 1, dot 1"),
    ("C♯5", "String 1, dot 0.94"),
    ("D5", "String 1, dot 0.89"),
    ("E♭5", "String 1, dot 0.84"),
    ("B♭2", "String 5, dot 13.6"),
    ("C3", "String 2, dot 7.6"),
  ] {
    tab.click(note)
    expect listed(tab, "pressed").has(directions)
  }
}

test "a note that nothing plays says so" {
  tab = open_tab("/")
  tab.type("Tolerance in cents", "5")
  tab.click("C2")
  expect tab.is_visible("0 ways to play C2") and heard().is_empty()
  expect tab.texts(css(".family p")) == [
    "No open string is within 5 cents of this note.",
    "No marked harmonic is within 5 cents of this note.",
    "No string is low enough to press for this note.",
  ]
}

test "the ways are marked on the strings until they're cleared" {
  tab = open_tab("/")
  tab.click("G3")
  expect tab.count(css(".mark")) == 10

  // These are a third and two thirds of the first string, and the middle of the fourth.
  for place in ["793 90", "419 94", "606 168"] {
    expect tab.count(css(`.mark.harmonic[transform="translate(` + place + `)"]`)) == 1
  }

  tab.click("Clear")
  expect tab.count(css(".mark")) == 0 and not tab.is_checked("G3")
}

test "the piano marks the notes of the open strings and the harmonics" {
  tab = open_tab("/")
  expect tab.texts(css(".piano-key:has(.open)")) == ["C2", "D2", "F2", "G2", "A2", "C3", "D3"]
  tab.type("Tolerance in cents", "1")
  expect tab.texts(css(".piano-key:has(.harmonic)")) == ["A3", "A4", "A5"]
}

test "the slider keeps its arrow keys, and the number keys still pluck" {
  tab = open_tab("/")
  tab.press_in("Tolerance in cents", "left")
  tab.press("2")
  expect tab.is_visible("In tune within ±24 cents") and heard() == ["pluck 2 open"]
}

test "before a note is chosen, the three samples are all C3" {
  tab = open_tab("/")
  for color in ["open", "harmonic", "pressed"] {
    tab.click(css(".family.{color} .way"))
    expect tab.texts(css(".note.{color} .name")) == ["C3"]
  }
}

test "a way's sketch has its number of loops, with the finger in its place" {
  tab = open_tab("/")
  tab.click("E4")
  sketch = `[aria-label^="harmonic, string 1, dot 8,"] .sketch`

  // Each loop is two curves, and 3/5 of the way from the right of 80 is 32.
  path = tab.attribute(css(sketch + " path"), "d") else ""
  expect path.bytes.count(letter => letter == 'q') == 10
  expect tab.attribute(css(sketch + " circle"), "cx") == "32"
}

test "the tolerance starts at 25 cents, and goes from 1 to 49" {
  tab = open_tab("/")
  expect tab.is_visible("In tune within ±25 cents")
  tab.press_in("Tolerance in cents", "home")
  expect tab.is_visible("In tune within ±1 cent")
  tab.press("end")
  expect tab.is_visible("In tune within ±49 cents")
}

test "each key of the piano lists and marks all of its note's ways" {
  set_time_limit(120s)
  tab = open_page(frame_rate: 1)
  expect tab.count(css(".piano-key")) == 51
  for note in 36..=86 {
    tab.click(note_name(note))
    offered = ways_to_play(note, 25)
    expect tab.texts(css(".way > span"))
      == offered.map(way => "String {way.string}, {place_in_ways(way.contact)}")
    expect tab.count(css(".mark")) == offered.size
  }
}

test "a way lights up just when the string that's touched there sounds its note" {
  set_time_limit(120s)
  tab = open_page(frame_rate: 4)
  tab.click("A click also plucks")
  tab.click("A3")
  pluck_fifth_string(tab, Color.all[each(0..Color.all.size)])
  click_string(tab, 5, 0.5)
  expect (tab.texts(css(".sounding > span")) == ["String 5, dot 7"]) == (readout(tab).name == "A3")
}
