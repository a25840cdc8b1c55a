// Whether loops keep their time. loop_pace.tests has the slowed ones.
import test_tabs { css, wait }
import ./hands {
  are_at, drag, laps, leave_two_drones, lit_keys, loop_counts, loop_places, open_window,
  rest_a_loop, rings, stroke_a_loop,
}

with test_tabs

test "a stroke is repeated at its own pace, from the moment that it's lifted" {
  set_time_limit(120s)
  tab = open_window(1280, 800)
  stroke_a_loop(tab, -200, 200, 4s, 40)
  expect loop_places(tab) == [(-200, 0)] and tab.count(css(".track")) == 1
  for (x, note) in [(-50, "E5"), (100, "A4"), (-150, "G4")] {
    wait(1500ms)
    expect are_at(tab, [(x, 0)], within: 2) and lit_keys(tab) == [note]
  }
}

test "a loop keeps its time for ten minutes whatever else is done, and through a pause" {
  set_time_limit(2400s)
  tab = open_window(1280, 800)
  stroke_a_loop(tab, -200, 200, 4s, 40)
  expect laps(tab) == ["4.0 s"]
  wait(4500ms)
  rest_a_loop(tab, 0, 100)
  tab.click("Remove loop II")
  drag(tab, "Pull", (220, 0), (400, 0))
  wait(1s)
  tab.click("Undo")
  tab.hide()
  wait(595s)
  expect lit_keys(tab) == ["G4"]
  tab.show()
  wait(1s)
  expect are_at(tab, [(-50, 0)], within: 2) and lit_keys(tab) == ["E5"]

  tab.click("Pause loops")
  wait(7s)
  expect loop_places(tab) == [(-50, 0)] and loop_counts(tab) == [] and lit_keys(tab) == []
  tab.click("Play loops")
  wait(1500ms)
  expect are_at(tab, [(100, 0)], within: 2) and loop_counts(tab) == ["1"]
}

test "a loop keeps its numeral and its time when its twin is removed, which comes back afresh" {
  set_time_limit(120s)
  tab = open_window(1280, 800)
  stroke_a_loop(tab, -100, 100, 2s, 4)
  wait(500ms)
  stroke_a_loop(tab, -100, 100, 2s, 4)
  wait(1050ms)
  expect loop_places(tab) == [(50, 0), (0, 0)]
  tab.click("Remove loop I")
  expect loop_places(tab) == [(0, 0)]
  expect tab.texts(css("#loops b")) == ["II"] and tab.texts(css(".loop .numeral")) == ["II"]
  tab.click("Undo")
  expect loop_places(tab) == [(-100, 0), (0, 0)]
  tab.click("Redo")
  expect loop_places(tab) == [(0, 0)]
}

test "pausing isn't a step, and only a new loop ends it" {
  tab = open_window(1280, 800)
  leave_two_drones(tab)
  tab.click("Pause loops")
  tab.click("Undo")
  expect laps(tab) == ["resting"] and loop_counts(tab) == []
  tab.click("Redo")
  tab.click("Let a finger drift")
  wait(1s)
  expect loop_counts(tab) == [] and rings(tab) == ["1"]
  rest_a_loop(tab, 0, 0)
  expect loop_counts(tab) == ["1", "1", "1"] and tab.is_visible("Pause loops")
}
