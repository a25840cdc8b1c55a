// What loops and fingers sound, as the dough changes under them.
import test_tabs { css, open_tab, wait }
import ./hands {
  drag, hold, leave_two_drones, lit_keys, loop_counts, loop_places, open_window, rest_a_loop, rings,
}
import ./links { usual_folds }

with test_tabs

test "loops play on through a fold, a recipe, a fresh sheet and new notes" {
  set_time_limit(120s)
  tab = open_window(1280, 800)
  leave_two_drones(tab)
  drag(tab, "Fold", (-200, 0), (200, 0))
  expect loop_counts(tab) == ["0", "2"] and lit_keys(tab) == ["G4", "A4"]
  tab.click("Sour cherry")
  expect loop_counts(tab) == ["1", "1"] and lit_keys(tab) == ["A4", "C5"]
  drag(tab, "Fold", (-200, 0), (200, 0))
  tab.click("Fresh sheet")
  expect loop_counts(tab) == ["1", "1"]

  // The last key is lit for the phrase, and the other two for the loops.
  for key in ["a", "s", "d", "f"] {
    tab.press(key)
    wait(800ms)
  }

  expect lit_keys(tab) == ["C4", "E4", "F4"] and tab.is_visible("Listening: 4 of 12")
  expect loop_places(tab) == [(-220, 0), (120, 0)]
}

// The claims in parts.stet check after each step that the speaker has just the layers beneath them.
test "six loops count sixteen layers each, or eight once a fold is undone, beside a finger" {
  set_time_limit(120s)
  tab = open_window(1280, 800)
  for (from, to) in usual_folds[..3] { drag(tab, "Fold", from, to) }
  for y in [-70, -50] {
    for x in [-100, -90, -80] { rest_a_loop(tab, x, y) }
  }

  drag(tab, "Fold", usual_folds[3].0, usual_folds[3].1)
  tab.click("Touch")
  hold(tab, -90, -60)
  for layers in ["16", "8"] {
    expect loop_counts(tab) == List<Text>.filled(6, layers) and rings(tab) == [layers]
    tab.press("ctrl+z")
  }

  expect loop_counts(tab).size == 5
}

test "the keys light up with the notes of a fold" {
  tab = open_tab("/")
  tab.click("Sour cherry")
  drag(tab, "Fold", (-230, 0), (200, 0))
  expect tab.count(css(".lit")) == 0
  hold(tab, 200, 0)
  expect tab.texts(css(".lit")) == ["G", "H"]
}
