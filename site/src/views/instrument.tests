import test_tabs { BrowserTab, css, open_tab, wait }
import ../helpers { SilentSpeaker, heard, open_page }
import ../rules/board { Board, board_for }
import ../speaker { Speaker }

with test_tabs, Speaker = SilentSpeaker {}

// Where the outline of the fourth string's loops pinches to its resting line, which is at 168.
fn still_points(tab: BrowserTab) -> List<Int> {
  outline = tab.attribute(css(`[data-string="4"] .loops`), "d") else ""
  var found = Set<Int>()
  for point in outline.replace("M", "").replace("Z", "").split('L') {
    (x, y) = point.cut(' ')
    if y == "168.0" { found.add(x.to_float()?.round().to_int() else 0) }
  }

  var sorted = List<Int>()
  for x in found { sorted.push(x) }
  sorted.sorted()
}

test "a string that's touched at 3/4 is drawn whole, and then in four loops" {
  tab = open_tab("/")
  for key in ["left", "left", "left", "left", "4"] { tab.press(key) }
  expect still_points(tab) == [46, 1166]
  wait(1200ms)
  expect still_points(tab) == [46, 326, 606, 886, 1166]
  expect tab.attribute(css(`[data-string="4"] .fingertip`), "cx") == "326"
}

test "a pressed string moves only between the finger and the bridge" {
  tab = open_tab("/")
  for key in ["p", "left", "4"] { tab.press(key) }
  wait(200ms)
  expect still_points(tab) == [606, 1166]
}

// Puts the pointer on string 1, at a fraction of the way from the bridge.
fn point_at_first(tab: BrowserTab, board: Board, fraction: F64) {
  x = board.bridge_x + (board.nut_x - board.bridge_x) * fraction
  if board == :upright {
    tab.point_at(css("#qin"), 92.0, board.length - x)
  } else {
    tab.point_at(css("#qin"), x, 92.0)
  }
}

// The stretch of a string that each of its visible paths covers, in hundredths from the bridge.
fn stretches(tab: BrowserTab, board: Board, paths: Str) -> List<(Int, Int)> {
  qin = tab.bounding_box(css("#qin"))
  tab.bounding_boxes(css(paths)).map(box => {
    (near, far) = if board == :upright {
      (1.0 - (box.y - qin.y) / qin.height, 1.0 - (box.y + box.height - qin.y) / qin.height)
    } else {
      ((box.x + box.width - qin.x) / qin.width, (box.x - qin.x) / qin.width)
    }

    (hundredths(board, near * board.length), hundredths(board, far * board.length))
  })
}

fn hundredths(board: Board, x: F64) -> Int {
  (100.0 * (board.bridge_x - x) / (board.bridge_x - board.nut_x)).round().to_int()
    else panic("finite")
}

test "with reduced motion, a pressed string has its loop, and lies still from there to the nut" {
  (width, height) = each((1280, 720), (390, 664))
  board = board_for(width)
  tab = open_page()
  tab.resize(width, height)
  tab.set_reduced_motion(true)
  tab.click("Press and slide")
  point_at_first(tab, board, 0.5)
  tab.pointer_down()
  for (fraction, finger) in [(0.5, 50), (2.0 / 3.0, 67)] {
    point_at_first(tab, board, fraction)
    wait(1s)
    expect stretches(tab, board, `[data-string="1"] .loops`) == [(0, finger)]
    expect stretches(tab, board, `[data-string="1"] path:not(.loops)`) == [(finger, 100)]
  }
}

test "a string is drawn from the bridge to the nut, however it's played and wherever it's shown" {
  set_time_limit(120s)
  width = each(1280, 800, 390)
  board = board_for(width)
  tab = open_page()
  tab.resize(width, 800)
  for (mode, fraction) in [("t", 0.04), ("t", 0.75), ("t", 0.54), ("p", 0.12), ("p", 0.9)] {
    tab.press(mode)
    point_at_first(tab, board, fraction)
    tab.press("1")
    for pause in [0s, 1s, 20s] {
      wait(pause)
      for is_reduced in [false, true] {
        tab.set_reduced_motion(is_reduced)
        drawn = stretches(tab, board, `[data-string="1"] :is(.moving .loops, path:not(.loops))`)
        bare = List.filled_by(100, at => at).filter(at => not drawn.any(it => it.0 <= at < it.1))
        expect bare.is_empty()
      }
    }
  }
}

test "on a phone the qin stands upright, with its bridge at the top, and fits the screen" {
  tab = open_tab("/")
  tab.resize(360, 800)
  tab.finger_down(css("#qin"), 116.0, 76.0 + 536.0 / 3.0)
  tab.finger_up()
  tab.finger_down(css("#qin"), 250.0, 54.0)
  tab.finger_up()
  expect heard() == ["pluck 2 at 1/3", "pluck 7 open"]
  tab.click("A4")
  expect not tab.overflows_horizontally(css("html"))
}

test "the qin stays where it is, whichever task is showing" {
  set_time_limit(120s)
  tab = open_tab("/")
  for width in [240, 280, 320, 360, 640, 700, 1100] {
    tab.resize(width, 800)
    top = tab.bounding_box(css("#qin")).y
    for task in 1..=8 {
      tab.click(css(".coach li:nth-child({task}) button"))
      expect tab.bounding_box(css("#qin")).y == top
    }
  }
}

test "clicking each kind of mark plays the chosen note, and leaves a fingertip on the mark" {
  tab = open_tab("/")
  tab.click("C3")
  click_mark(tab, ".mark.open")
  click_mark(tab, ".mark.harmonic")
  ring = tab.bounding_box(css(".mark.harmonic"))
  fingertip = tab.bounding_box(css(`[data-string="1"] .fingertip`))
  expect fingertip.x.is_near(ring.x, 2.0) and fingertip.y.is_near(ring.y, 2.0)
  tab.press("p")
  click_mark(tab, ".mark.pressed:not(:has(+ .mark))")
  expect heard()[1..] == ["pluck 6 open", "pluck 1 at 1/2", "pluck 5 pressed 0.84"]
}

fn click_mark(tab: BrowserTab, selector: Str) {
  (mark, qin) = (tab.bounding_box(css(selector)), tab.bounding_box(css("#qin")))
  scale = 1280.0 / qin.width
  x = (mark.x + mark.width / 2.0 - qin.x) * scale
  y = (mark.y + mark.height / 2.0 - qin.y) * scale
  tab.point_at(css("#qin"), x, y)
  tab.pointer_down()
  tab.pointer_up()
}
