// Whether the list of loops, and their rings, fit the window.
import test_tabs { BoundingBox, BrowserTab, css, open_tab, wait }
import ./hands {
  is_inside, laps, leave_the_sweep, loop_counts, open_window, paces, press_pace, rest_a_loop,
}
import ./links { sweep }

with test_tabs

// Each loop's ring, count and numeral is on the table, and each button for them is beside it.
fn expect_loops_to_fit(tab: BrowserTab, width: Int) {
  (cloth, marks) = (tab.bounding_box(css("#table")), tab.bounding_boxes(css(".loop")))
  expect marks.size == 6 and not tab.overflows_horizontally(css("html"))
  for mark in marks { expect is_inside(mark, cloth) and 27.0 < mark.width < 32.0 }

  buttons = tab.bounding_boxes(css(".tools button, #loops button"))
  expect buttons.size == 4 + 1 + 6 + paces(tab).size
  for i, button in buttons {
    expect button.x >= 0.0 and button.x + button.width <= F64(width) and button.width > 20.0
    expect not button.overlaps(cloth) and not buttons[..i].any(it => it.overlaps(button))
  }
}

test "six loops and their buttons fit a phone either way up, and don't move the table" {
  set_time_limit(120s)
  tab = open_window(1280, 800)
  cloth = tab.bounding_box(css("#table"))
  for x in [600, -200, -100, 0, 100, 200] { rest_a_loop(tab, x, 0) }
  expect tab.bounding_box(css("#table")) == cloth
  for (width, height) in [(390, 800), (800, 390)] {
    tab.resize(width, height)
    wait(1s)
    expect loop_counts(tab) == ["0", "1", "1", "1", "1", "1"]
    expect_loops_to_fit(tab, width)
    for tag in tab.bounding_boxes(css(".loop rect")) {
      expect not tab.bounding_boxes(css(".loop .layers")).any(it => it.overlaps(tag))
    }
  }
}

test "in any window, loops in the table's corners can be seen, and so can the way to play them" {
  set_time_limit(120s)
  tab = open_tab("/#n700.60_l2000.2000_l-2000.2000_l2000.-2000_l-2000.-2000_l0.0_l9.9")
  wait(1s)
  for width in [320, 390, 720, 800, 1280] {
    for height in [280, 390, 800] {
      tab.resize(width, height)
      wait(100ms)
      expect_loops_to_fit(tab, width)
      play = tab.bounding_box("Play loops")
      expect play.y + play.height <= F64(height)
    }
  }
}

// Each loop's numeral, lap and two buttons are in its own chip and apart, with no word cut off.
fn expect_paces_to_fit(tab: BrowserTab, width: Int) {
  expect_loops_to_fit(tab, width)
  for i, chip in tab.bounding_boxes(css("#loops li")) {
    parts = tab.bounding_boxes(css("#loops li:nth-child({i + 1}) > *"))
    expect parts.size == 4
    for j, part in parts {
      expect is_inside(part, chip) and not parts[..j].any(it => it.overlaps(part))
    }

    expect parts[2..].all(button => button.width >= 24.0 and button.height >= 32.0)
    for words in [".lap", ".pace"] {
      expect not tab.overflows_horizontally(css("#loops li:nth-child({i + 1}) {words}"))
    }
  }
}

test "six slowed sweeps can be read, and their buttons told apart, on a phone either way up" {
  set_time_limit(240s)
  tab = open_window(1280, 800)
  for _ in 0..6 { leave_the_sweep(tab) }
  for numeral in ["I", "II", "III", "IV", "V", "VI"] { press_pace(tab, numeral, times: 3) }
  for (width, height) in [(1280, 800), (390, 800), (800, 390)] {
    tab.resize(width, height)
    wait(100ms)
    expect laps(tab) == List<Text>.filled(6, "16.0 s")
    expect paces(tab) == List<Text>.filled(6, "1/8 speed")
    expect_paces_to_fit(tab, width)
  }
}

// These are on both sides of each width where the list is laid out afresh.
test "the longest laps fit the list in a window of any width" {
  set_time_limit(240s)
  path = "0.0" + ".1.0".repeat(300)
  tab = open_tab("/#n700.60_l{path}" + "_s8.{path}".repeat(5))
  expect laps(tab) == ["30.0 s"] + List<Text>.filled(5, "240.0 s")
  for width in [320, 352, 353, 384, 385, 656, 657, 720, 721, 896, 897, 1184, 1185, 2200] {
    tab.resize(width, 800)
    wait(100ms)
    expect_paces_to_fit(tab, width)
  }
}

// The stroke is the keyboard's, whose help would otherwise show in the same place.
test "the notice of a seventh loop is on the first screen, and covers and moves nothing" {
  set_time_limit(240s)
  tab = open_tab("/#n700.60" + "_s8.{sweep}".repeat(6))
  tab.click("Loop")
  for (width, height) in [
    (1280, 800), (390, 800), (800, 390), (320, 568), (667, 375), (1000, 700),
  ] {
    tab.resize(width, height)
    wait(6s)
    expect not tab.is_visible(css(".refusal"))
    tab.focus("The dough")
    layout = tab.bounding_boxes(css("#table, #loops, .dock"))
    for key in ["space", "right", "space"] { tab.press(key) }
    expect tab.is_visible("Six loops is the most, so that's only a touch.")
    expect tab.bounding_boxes(css("#table, #loops, .dock")) == layout

    notice = tab.bounding_box(css(".refusal"))
    others = tab.bounding_boxes(css("header, #table, #key-help, #loops, .dock > *"))
    expect others.filter(it => it.overlaps(notice)) == []
    first_screen = BoundingBox { x: 0.0, y: 0.0, width: F64(width), height: F64(height) }
    expect layout[0].y >= 0.0 and is_inside(notice, first_screen)
  }
}
