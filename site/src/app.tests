// The page as a whole, in windows of every size.
import test_tabs { css, open_tab }
import ./page/hands { drag, frame_size, notes_at, on_screen, opacity_at, open_window }

with test_tabs

test "the first sheet has its phrase from left to right, and is drawn where it's felt" {
  tab = open_tab("/")
  heard = [-220, -130, -50, 30, 110, 220].flat_map(x => notes_at(tab, x, 0))
  expect heard == ["C4", "G4", "E5", "D5", "A4", "E4"]
  expect opacity_at(tab, 240, 0) > 230 and opacity_at(tab, 290, 0) == 0
}

test "the page fits a phone, and steps back to make room as the dough grows" {
  tab = open_tab("/")
  tab.resize(360, 740)
  expect not tab.overflows_horizontally(css("html"))
  drag(tab, "Pull", (230, 0), (390, 0))
  expect opacity_at(tab, 415, 0) > 200 and opacity_at(tab, 450, 0) == 0
  expect notes_at(tab, 415, 0) == ["E4"] and notes_at(tab, 450, 0) == []
}

test "on a phone that's on its side, the heading is clear of the first sheet" {
  tab = open_window(800, 390)
  sheet = on_screen(tab, (540.0, 320.0))
  expect tab.is_visible(css("h1")) and tab.is_visible("Copy link")
  for words in tab.bounding_boxes(css("h1, hgroup p, .actions button")) {
    expect not words.overlaps(sheet)
  }
}

// Dough can lie anywhere in the frame. The focus is on the table, so that its help shows too.
test "in any window, the whole frame is on the first screen, with no words or buttons over it" {
  set_time_limit(120s)
  tab = open_tab(each("/", "/#n700.60_f0.-100.0.-900"))
  tab.press_in("The dough", "left")
  expect tab.is_visible(css("#key-help"))
  for width in [320, 390, 720, 800, 1000, 1280, 2200] {
    for height in [280, 390, 560, 800, 1300] {
      tab.resize(width, height)
      frame = on_screen(tab, frame_size(tab))
      expect tab.bounding_boxes(css("h1, h2, p, button")).filter(it => it.overlaps(frame)) == []
      expect frame.x.round() >= 0.0 and (frame.x + frame.width).round() <= F64(width)
      expect frame.y.round() >= 0.0 and (frame.y + frame.height).round() <= F64(height)
    }
  }
}

test "random use breaks nothing" {
  set_time_limit(120s)
  open_tab("/").run_random_steps(40)
}

test "random use of loops breaks nothing" {
  set_time_limit(240s)
  tab = open_window(1280, 800, address: "/#n700.60_n800.64_l9.9_l-300.0" + ".60.5".repeat(10))
  for label in ["Play loops", "Loop"] { tab.click(label) }
  tab.run_random_steps(30)
}
