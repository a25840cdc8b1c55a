import test_tabs { BrowserTab, css, open_tab, wait }
import ./hands { count, drag, hold, is_inside, notes_at, open_window, point }
import ./links { folds }

with test_tabs

test "the readout gives a stretched moment's own time and thickness" {
  tab = open_tab("/")

  // Half a reach behind the hand, a tug of 20 mm moves the dough 10 mm, and thins it by a sixth.
  drag(tab, "Pull", (110, 0), (130, 0))
  point(tab, 10, 0)
  expect tab.texts(css("#readout li")) == ["D5 at 2.00 s 1.67 mm slowed"]
}

test "the readout follows a moment as it's pulled thin, and folded onto another" {
  tab = open_tab("/")
  drag(tab, "Pull", (220, 0), (420, 0))
  point(tab, 170, 0)
  expect tab.texts(css("#readout li")) == ["A4 at 2.90 s 0.69 mm airy"]
  drag(tab, "Fold", (170, 0), (-220, 0))
  expect notes_at(tab, -220, 0) == ["A4", "C4"]

  tab.click("Sour cherry")
  drag(tab, "Pull", (-220, 0), (-420, 0))
  point(tab, -150, 0)
  expect tab.texts(css("#readout li")) == ["D4 at 1.25 s 0.77 mm airy"]
}

test "the readout says when dough is bunched, and when it's about to tear" {
  (from, to, x, said) = each(
    (0, 100, 200, "A4 at 3.09 s 4.01 mm bunched"),
    (220, 540, 370, "E4 at 3.21 s 0.29 mm about to tear"),
  )
  tab = open_window(1280, 800)
  drag(tab, "Pull", (from, 0), (to, 0))
  wait(1s)
  point(tab, x, 0)
  expect tab.texts(css("#readout li")) == [said]
}

fn expect_to_show_it_all(tab: BrowserTab) {
  readout = tab.bounding_box(css("#readout"))
  expect tab.bounding_boxes(css("#readout li, #readout li *"))
      .filter(it => not is_inside(it, readout, slack: 0.5))
    == []
  expect not tab.overflows_horizontally(css("#readout"))
}

test "four layers of triads can be read in full in a small window" {
  tab = open_window(1024, 768, address: "/#n800.60.64.67_n800.62.65.69{folds(2)}")
  point(tab, -100, -70)
  expect tab.texts(css("#readout li")) == [
    "C4 E4 G4 at 0.50 s 2.01 mm plain",
    "D4 F4 A4 at 1.24 s 2.18 mm plain",
    "D4 F4 A4 at 1.24 s 1.89 mm plain",
    "C4 E4 G4 at 0.50 s 1.99 mm plain",
  ]
  expect_to_show_it_all(tab)
}

test "sixteen layers of four-note chords all show, and don't move the table" {
  set_time_limit(120s)
  (width, height) = each((1280, 800), (1024, 768), (800, 390), (390, 800), (320, 640))
  tab = open_window(width, height, address: "/#n800.61.63.66.68_n800.66.70.73.75{folds(4)}")
  tab.click("Touch")
  hold(tab, -100, -70)
  chords = tab.texts(css("#readout b"))
  expect count(tab) == "16 layers" and chords.size == 16
  for chord in ["C♯4 E♭4 F♯4 A♭4", "F♯4 B♭4 C♯5 E♭5"] {
    expect chords.count(it => it == chord) == 8
  }

  expect_to_show_it_all(tab)

  cloth = tab.bounding_box(css("#table"))
  expect notes_at(tab, 200, 200) == [] and tab.bounding_box(css("#table")) == cloth
}
