import test_tabs { css, wait }
import ../dough/sheet { Sheet }
import ./hands {
  Hand, are_at, batch_in, count, drag, hold, laps, leave_two_drones, lit_keys, loop_counts,
  loop_places, notes_at, open_window, point, put_down, rest_a_loop, rings, stroke_a_loop,
}
import ./links { usual_folds }

with test_tabs

test "a press leaves a finger resting, which the readout doesn't list" {
  set_time_limit(120s)
  tab = open_window(1280, 800)
  leave_two_drones(tab)
  expect loop_places(tab) == [(-220, 0), (120, 0)] and loop_counts(tab) == ["1", "1"]
  expect laps(tab) == ["resting", "resting"]
  wait(1m)
  expect lit_keys(tab) == ["C4", "A4"] and rings(tab).is_empty()
  expect notes_at(tab, 30, 0) == ["D5"] and count(tab) == "1 layer"
  expect batch_in(tab).dough == Sheet()
}

test "a stroke is repeated at its own pace, from the moment that it's lifted" {
  set_time_limit(120s)
  tab = open_window(1280, 800)
  stroke_a_loop(tab, -200, 200, 4s, 40)
  expect loop_places(tab) == [(-200, 0)] and tab.count(css(".track")) == 1
  for (x, note) in [(-50, "E5"), (100, "A4"), (-150, "G4")] {
    wait(1500ms)
    expect are_at(tab, [(x, 0)], within: 2) and lit_keys(tab) == [note]
  }
}

test "dough moves under a loop in mid-drag, and Undo goes back through both in order" {
  tab = open_window(1280, 800)
  rest_a_loop(tab, 410, 0)
  expect loop_counts(tab) == ["0"] and lit_keys(tab) == []
  tab.click("Pull")
  hold(tab, 220, 0)
  point(tab, 500, 0)
  expect loop_counts(tab) == ["1"] and lit_keys(tab) == ["E4"]
  point(tab, 600, 0)
  tab.pointer_up()
  expect loop_counts(tab) == ["0"] and loop_places(tab) == [(410, 0)]
  tab.click("Undo")
  expect batch_in(tab).dough == Sheet() and loop_places(tab) == [(410, 0)]
  tab.click("Undo")
  expect loop_places(tab) == [] and tab.is_disabled("Undo")
  tab.click("Redo")
  expect loop_places(tab) == [(410, 0)]
}

test "loops play on through a fold, a recipe, a fresh sheet and new notes" {
  set_time_limit(120s)
  tab = open_window(1280, 800)
  leave_two_drones(tab)
  drag(tab, "Fold", (-200, 0), (200, 0))
  expect loop_counts(tab) == ["0", "2"] and lit_keys(tab) == ["G4", "A4"]
  tab.click("Sour cherry")
  expect loop_counts(tab) == ["1", "1"] and lit_keys(tab) == ["A4", "C5"]
  drag(tab, "Fold", (-200, 0), (200, 0))
  tab.click("Fresh sheet")
  expect loop_counts(tab) == ["1", "1"]

  // The last key is lit for the phrase, and the other two for the loops.
  for key in ["a", "s", "d", "f"] {
    tab.press(key)
    wait(800ms)
  }

  expect lit_keys(tab) == ["C4", "E4", "F4"] and tab.is_visible("Listening: 4 of 12")
  expect loop_places(tab) == [(-220, 0), (120, 0)]
}

test "the keyboard leaves a loop, and so does each of several fingers" {
  tab = open_window(1280, 800)
  for key in ["4", "space", "right", "right"] { tab.press_in("The dough", key) }
  expect rings(tab) == ["1"] and loop_places(tab) == []
  tab.finger_down(css("#hands"), -100.0, 50.0, finger: 1)
  tab.finger_down(css("#hands"), 100.0, -50.0, finger: 2)
  wait(1200ms)
  tab.press("space")
  tab.finger_move(css("#hands"), 100.0, 90.0, finger: 2)
  wait(300ms)
  for finger in [1, 2] { tab.finger_up(finger: finger) }
  expect loop_places(tab) == [(30, 0), (-100, 50), (100, -50)]
  expect batch_in(tab).loops.all().map(it => it.route.lap()) == [1200, 0, 1500]
}

test "Escape or Undo in mid-stroke leaves no loop, and takes back nothing else" {
  set_time_limit(120s)
  tab = open_window(1280, 800)
  rest_a_loop(tab, 120, 0)
  hand = Hand.all[each(0..Hand.all.size)]
  put_down(tab, hand)
  tab.press(each("escape", "ctrl+z"))
  match hand {
    :mouse => tab.pointer_up()
    :finger => tab.finger_up()
    :keyboard => tab.press("tab")
  }

  expect loop_places(tab) == [(120, 0)] and rings(tab).is_empty() and tab.is_disabled("Redo")
}

test "a canceled stroke leaves no loop" {
  tab = open_window(1280, 800)
  tab.click("Loop")
  tab.finger_down(css("#hands"), 0.0, 0.0)
  tab.finger_move(css("#hands"), 90.0, 0.0)
  expect tab.is_enabled("Undo")
  tab.cancel_touch()
  expect loop_places(tab) == [] and rings(tab).is_empty() and tab.is_disabled("Undo")
}

test "if two fingers are after the last place, the first to lift gets it" {
  tab = open_window(1280, 800)
  for x in 1..=5 { rest_a_loop(tab, 40 * x, 0) }
  tab.finger_down(css("#hands"), -100.0, 0.0, finger: 1)
  tab.finger_down(css("#hands"), -200.0, 0.0, finger: 2)
  for finger in [2, 1] { tab.finger_up(finger: finger) }
  expect loop_places(tab)[5..] == [(-200, 0)] and tab.is_visible(css(".refusal"))
  tab.click("Undo")
  expect loop_places(tab).size == 5
}

test "a loop that's left while another finger pulls is a step before that pull" {
  tab = open_window(1280, 800)
  tab.finger_down(css("#hands"), 220.0, 0.0, finger: 1)
  tab.finger_move(css("#hands"), 400.0, 0.0, finger: 1)
  tab.press("4")
  tab.finger_down(css("#hands"), 380.0, 0.0, finger: 2)
  for finger in [2, 1] { tab.finger_up(finger: finger) }
  expect loop_counts(tab) == ["1"]
  tab.click("Undo")
  expect loop_counts(tab) == ["0"] and batch_in(tab).dough == Sheet()
}

test "moving the focus away in mid-stroke counts as lifting" {
  tab = open_window(1280, 800)
  for key in ["4", "space", "right", "tab"] { tab.press_in("The dough", key) }
  expect laps(tab) == ["1.0 s"] and rings(tab).is_empty()
}

// The speaker's own claims check after each step that it's given just the layers beneath them.
test "six loops count sixteen layers each, or eight once a fold is undone, beside a finger" {
  set_time_limit(120s)
  tab = open_window(1280, 800)
  for (from, to) in usual_folds[..3] { drag(tab, "Fold", from, to) }
  for y in [-70, -50] {
    for x in [-100, -90, -80] { rest_a_loop(tab, x, y) }
  }

  drag(tab, "Fold", usual_folds[3].0, usual_folds[3].1)
  tab.click("Touch")
  hold(tab, -90, -60)
  for layers in ["16", "8"] {
    expect loop_counts(tab) == List<Text>.filled(6, layers) and rings(tab) == [layers]
    tab.press("ctrl+z")
  }

  expect loop_counts(tab).size == 5
}

test "random use of loops breaks nothing" {
  set_time_limit(240s)
  tab = open_window(1280, 800, address: "/#n700.60_n800.64_l9.9_l-300.0" + ".60.5".repeat(10))
  for label in ["Play loops", "Loop"] { tab.click(label) }
  tab.run_random_steps(30)
}
