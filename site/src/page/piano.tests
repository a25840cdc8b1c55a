import random
import test_tabs { BrowserTab, css, open_tab, role, wait }
import ./hands { batch_in, drag, notes_at, open_window }

with test_tabs

test "played notes become a fresh sheet, in the rhythm that they were played" {
  tab = open_tab("/")
  drag(tab, "Pull", (230, 0), (400, 0))
  tab.click(role(:button, "D4"))
  wait(1200ms)
  tab.press("t")
  wait(400ms)
  tab.press_in(role(:button, "B4"), "enter")
  expect tab.is_visible("Listening: 3 of 12")
  expect [-10, 10, 80, 100, 400].flat_map(x => notes_at(tab, x, 0)) == ["D4", "F♯4", "F♯4", "B4"]

  tab.click("Undo")
  expect notes_at(tab, 400, 0) == ["E4"] and not tab.has_text(css("#piano"), "Listening")
}

test "keys that go down together share a layer, and a held key doesn't repeat" {
  tab = open_tab("/")
  tab.key_down("a")
  tab.key_down("g")
  wait(500ms)
  tab.key_repeat("g")
  expect notes_at(tab, 200, 0) == ["C4 G4"] and tab.is_visible("Listening: 1 of 12")
}

// Each note repaints the sheet, which is quicker in a small window.
fn open_small_tab() -> BrowserTab {
  tab = open_window(320, 280)
  tab.set_frame_rate(4)
  tab
}

test "a sheet is full at twelve notes" {
  tab = open_small_tab()
  for _ in 0..12 {
    tab.press("a")
    wait(100ms)
  }

  tab.press("k")
  expect tab.is_visible("The sheet is full") and notes_at(tab, 250, 0) == ["C4"]
}

test "a chord that's too late for a full sheet doesn't join its last note" {
  tab = open_small_tab()
  for _ in 0..12 {
    tab.press("a")
    wait(500ms)
  }

  tab.key_down("d")
  tab.key_down("g")
  expect notes_at(tab, 250, 0) == ["C4"]
}

test "in any playing, a key joins a chord just if it came within 60 ms of a key that's in it" {
  set_time_limit(120s)
  var chance = random.new(each(1, 2, 3)), expected: List<List<Pitch>> = [[60]], since_kept = 0ms
  tab = open_small_tab()
  tab.press("a")
  for turn in 1..70 {
    gap = [0ms, 25ms, 45ms, 45ms, 400ms][chance.below(5)]
    wait(gap)
    tab.press(letters[turn % 16].lower_ascii())
    since_kept += gap
    if since_kept >= 60ms and expected.size < 12 {
      expected.push([60 + turn % 16])
      since_kept = 0ms
    } else if since_kept < 60ms and expected[expected.size - 1].size < 4 {
      expected[expected.size - 1].push(60 + turn % 16)
      since_kept = 0ms
    }

    expect batch_in(tab).played.beats.map(beat => beat.pitches) == expected
  }
}

test "a quick first note is lengthened, so that the rim doesn't cut it off" {
  set_time_limit(120s)
  tab = open_small_tab()
  tab.press("k")
  wait(250ms)
  for key in ["a", "s", "d", "f", "g", "h", "g", "f", "d", "s", "a"] {
    tab.press(key)
    wait(1500ms)
  }

  tab.resize(1280, 800)
  expect notes_at(tab, -250, 0) == ["C5"] and tab.has_text(css("#readout li"), "at 0.62 s")
  expect tab.address().starts_with("/#n832.72_n1500.60_")

  // A link has just the lengths that it gives.
  shared = tab.address().replace("n832.72", "n250.72")
  tab.visit(shared)
  expect notes_at(tab, -250, 0) == ["C4"] and tab.has_text(css("#readout li"), "at 0.59 s")
  expect tab.address() == shared
}

test "a quick first note stays as it was played, in a short phrase" {
  tab = open_small_tab()
  tab.press("a")
  wait(250ms)
  tab.press("g")
  expect tab.address() == "/#n250.60_n800.67"
}
