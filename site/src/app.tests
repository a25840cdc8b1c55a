import test_tabs { BoundingBox, BrowserTab, css, open_tab, wait }
import ./page/hands {
  count, drag, frame_size, hold, is_inside, laps, leave_the_sweep, loop_counts, notes_at, on_screen,
  opacity_at, open_window, paces, point, press_pace, rest_a_loop, rings,
}
import ./page/links { sweep }

with test_tabs

test "the first sheet has its phrase from left to right, and is drawn where it's felt" {
  tab = open_tab("/")
  heard = [-220, -130, -50, 30, 110, 220].flat_map(x => notes_at(tab, x, 0))
  expect heard == ["C4", "G4", "E5", "D5", "A4", "E4"]
  expect opacity_at(tab, 240, 0) > 230 and opacity_at(tab, 290, 0) == 0
}

test "a touch says what's under it, until it's lifted" {
  tab = open_tab("/")
  tab.click("Touch")
  hold(tab, 0, 0)
  expect count(tab) == "1 layer" and rings(tab) == ["1"]
  expect tab.texts(css("#readout li")) == ["D5 at 2.00 s 2.00 mm plain"]
  point(tab, 350, 0)
  expect count(tab) == "0 layers" and rings(tab) == ["0"]
  expect tab.is_visible("Bare cloth, and silence. Dough tears below 0.25 mm.")
  tab.pointer_up()
  expect rings(tab).is_empty() and tab.is_disabled("Undo")
}

test "several fingers touch at once, and an interruption lifts them all" {
  tab = open_tab("/")
  tab.finger_down(css("#hands"), -350.0, 0.0, finger: 1)
  tab.finger_down(css("#hands"), 100.0, 0.0, finger: 2)
  expect rings(tab) == ["0", "1"] and count(tab) == "1 layer"
  tab.finger_up(finger: 2)
  expect rings(tab) == ["0"] and count(tab) == "0 layers"
  tab.cancel_touch()
  expect rings(tab).is_empty()
}

test "the page fits a phone, and steps back to make room as the dough grows" {
  tab = open_tab("/")
  tab.resize(360, 740)
  expect not tab.overflows_horizontally(css("html"))
  drag(tab, "Pull", (230, 0), (390, 0))
  expect opacity_at(tab, 415, 0) > 200 and opacity_at(tab, 450, 0) == 0
  expect notes_at(tab, 415, 0) == ["E4"] and notes_at(tab, 450, 0) == []
}

test "on a phone that's on its side, the heading is clear of the first sheet" {
  tab = open_window(800, 390)
  sheet = on_screen(tab, (540.0, 320.0))
  expect tab.is_visible(css("h1")) and tab.is_visible("Copy link")
  for words in tab.bounding_boxes(css("h1, hgroup p, .actions button")) {
    expect not words.overlaps(sheet)
  }
}

// Dough can lie anywhere in the frame. The focus is on the table, so that its help shows too.
test "in any window, the whole frame is on the first screen, with no words or buttons over it" {
  set_time_limit(120s)
  tab = open_tab(each("/", "/#n700.60_f0.-100.0.-900"))
  tab.press_in("The dough", "left")
  expect tab.is_visible(css("#key-help"))
  for width in [320, 390, 720, 800, 1000, 1280, 2200] {
    for height in [280, 390, 560, 800, 1300] {
      tab.resize(width, height)
      frame = on_screen(tab, frame_size(tab))
      expect tab.bounding_boxes(css("h1, h2, p, button")).filter(it => it.overlaps(frame)) == []
      expect frame.x.round() >= 0.0 and (frame.x + frame.width).round() <= F64(width)
      expect frame.y.round() >= 0.0 and (frame.y + frame.height).round() <= F64(height)
    }
  }
}

// Each loop's ring, count and numeral is on the table, and each button for them is beside it.
fn expect_loops_to_fit(tab: BrowserTab, width: Int) {
  (cloth, marks) = (tab.bounding_box(css("#table")), tab.bounding_boxes(css(".loop")))
  expect marks.size == 6 and not tab.overflows_horizontally(css("html"))
  for mark in marks { expect is_inside(mark, cloth) and 27.0 < mark.width < 32.0 }

  buttons = tab.bounding_boxes(css(".tools button, #loops button"))
  expect buttons.size == 4 + 1 + 6 + paces(tab).size
  for i, button in buttons {
    expect button.x >= 0.0 and button.x + button.width <= F64(width) and button.width > 20.0
    expect not button.overlaps(cloth) and not buttons[..i].any(it => it.overlaps(button))
  }
}

test "six loops and their buttons fit a phone either way up, and don't move the table" {
  set_time_limit(120s)
  tab = open_window(1280, 800)
  cloth = tab.bounding_box(css("#table"))
  for x in [600, -200, -100, 0, 100, 200] { rest_a_loop(tab, x, 0) }
  expect tab.bounding_box(css("#table")) == cloth
  for (width, height) in [(390, 800), (800, 390)] {
    tab.resize(width, height)
    wait(1s)
    expect loop_counts(tab) == ["0", "1", "1", "1", "1", "1"]
    expect_loops_to_fit(tab, width)
    for tag in tab.bounding_boxes(css(".loop rect")) {
      expect not tab.bounding_boxes(css(".loop .layers")).any(it => it.overlaps(tag))
    }
  }
}

test "in any window, loops in the table's corners can be seen, and so can the way to play them" {
  set_time_limit(120s)
  tab = open_tab("/#n700.60_l2000.2000_l-2000.2000_l2000.-2000_l-2000.-2000_l0.0_l9.9")
  wait(1s)
  for width in [320, 390, 720, 800, 1280] {
    for height in [280, 390, 800] {
      tab.resize(width, height)
      wait(100ms)
      expect_loops_to_fit(tab, width)
      play = tab.bounding_box("Play loops")
      expect play.y + play.height <= F64(height)
    }
  }
}

// Each loop's numeral, lap and two buttons are in its own chip and apart, with no word cut off.
fn expect_paces_to_fit(tab: BrowserTab, width: Int) {
  expect_loops_to_fit(tab, width)
  for i, chip in tab.bounding_boxes(css("#loops li")) {
    parts = tab.bounding_boxes(css("#loops li:nth-child({i + 1}) > *"))
    expect parts.size == 4
    for j, part in parts {
      expect is_inside(part, chip) and not parts[..j].any(it => it.overlaps(part))
    }

    expect parts[2..].all(button => button.width >= 24.0 and button.height >= 32.0)
    for words in [".lap", ".pace"] {
      expect not tab.overflows_horizontally(css("#loops li:nth-child({i + 1}) {words}"))
    }
  }
}

test "six slowed sweeps can be read, and their buttons told apart, on a phone either way up" {
  set_time_limit(240s)
  tab = open_window(1280, 800)
  for _ in 0..6 { leave_the_sweep(tab) }
  for numeral in ["I", "II", "III", "IV", "V", "VI"] { press_pace(tab, numeral, times: 3) }
  for (width, height) in [(1280, 800), (390, 800), (800, 390)] {
    tab.resize(width, height)
    wait(100ms)
    expect laps(tab) == List<Text>.filled(6, "16.0 s")
    expect paces(tab) == List<Text>.filled(6, "1/8 speed")
    expect_paces_to_fit(tab, width)
  }
}

// These are on both sides of each width where the list is laid out afresh.
test "the longest laps fit the list in a window of any width" {
  set_time_limit(240s)
  path = "0.0" + ".1.0".repeat(300)
  tab = open_tab("/#n700.60_l{path}" + "_s8.{path}".repeat(5))
  expect laps(tab) == ["30.0 s"] + List<Text>.filled(5, "240.0 s")
  for width in [320, 352, 353, 384, 385, 656, 657, 720, 721, 896, 897, 1184, 1185, 2200] {
    tab.resize(width, 800)
    wait(100ms)
    expect_paces_to_fit(tab, width)
  }
}

// The stroke is the keyboard's, whose help would otherwise show in the same place.
test "the notice of a seventh loop is on the first screen, and covers and moves nothing" {
  set_time_limit(240s)
  tab = open_tab("/#n700.60" + "_s8.{sweep}".repeat(6))
  tab.click("Loop")
  for (width, height) in [
    (1280, 800), (390, 800), (800, 390), (320, 568), (667, 375), (1000, 700),
  ] {
    tab.resize(width, height)
    wait(6s)
    expect not tab.is_visible(css(".refusal"))
    tab.focus("The dough")
    layout = tab.bounding_boxes(css("#table, #loops, .dock"))
    for key in ["space", "right", "space"] { tab.press(key) }
    expect tab.is_visible("Six loops is the most, so that's only a touch.")
    expect tab.bounding_boxes(css("#table, #loops, .dock")) == layout

    notice = tab.bounding_box(css(".refusal"))
    others = tab.bounding_boxes(css("header, #table, #key-help, #loops, .dock > *"))
    expect others.filter(it => it.overlaps(notice)) == []
    first_screen = BoundingBox { x: 0.0, y: 0.0, width: F64(width), height: F64(height) }
    expect layout[0].y >= 0.0 and is_inside(notice, first_screen)
  }
}

test "random use breaks nothing" {
  set_time_limit(120s)
  open_tab("/").run_random_steps(40)
}
