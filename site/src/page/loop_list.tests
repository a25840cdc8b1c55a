import test_tabs { css, wait }
import ./hands {
  are_at, batch_in, drag, hold, laps, leave_two_drones, lit_keys, loop_counts, loop_places,
  open_window, point, rest_a_loop, rings, stroke_a_loop,
}

with test_tabs

test "a loop keeps its time for ten minutes whatever else is done, and through a pause" {
  set_time_limit(2400s)
  tab = open_window(1280, 800)
  stroke_a_loop(tab, -200, 200, 4s, 40)
  expect laps(tab) == ["4.0 s"]
  wait(4500ms)
  rest_a_loop(tab, 0, 100)
  tab.click("Remove loop II")
  drag(tab, "Pull", (220, 0), (400, 0))
  wait(1s)
  tab.click("Undo")
  tab.hide()
  wait(595s)
  expect lit_keys(tab) == ["G4"]
  tab.show()
  wait(1s)
  expect are_at(tab, [(-50, 0)], within: 2) and lit_keys(tab) == ["E5"]

  tab.click("Pause loops")
  wait(7s)
  expect loop_places(tab) == [(-50, 0)] and loop_counts(tab) == [] and lit_keys(tab) == []
  tab.click("Play loops")
  wait(1500ms)
  expect are_at(tab, [(100, 0)], within: 2) and loop_counts(tab) == ["1"]
}

test "each lap is listed, and a seventh stroke is only a touch" {
  set_time_limit(240s)
  tab = open_window(1280, 800)
  stroke_a_loop(tab, 0, 60, 320ms, 4)
  for time in [700ms, 1s] {
    wait(time)
    expect loop_places(tab) == [(60, 0)]
  }

  stroke_a_loop(tab, 0, 60, 2340ms, 4)
  stroke_a_loop(tab, 0, 225, 45s, 9)
  expect laps(tab) == ["1.0 s", "2.4 s", "30.0 s"]
  expect batch_in(tab).loops.all()[2].route.spots.map(it => it.x).max() == 150
  for x in [-50, -100, -150] { rest_a_loop(tab, x, 0) }

  six = tab.address()
  hold(tab, 0, 90)
  point(tab, 220, 90)
  expect rings(tab) == ["1"] and lit_keys(tab).has("E4")
  tab.pointer_up()
  expect tab.address() == six and tab.has_text(css("#hint"), "Six loops is the most")
  expect tab.is_visible("Six loops is the most, so that's only a touch.")
  tab.click("Undo")
  expect not tab.is_visible("Six loops is the most, so that's only a touch.")
  expect laps(tab).size == 5 and not tab.has_text(css("#hint"), "Six loops is the most")
}

test "a loop keeps its numeral and its time when its twin is removed, which comes back afresh" {
  set_time_limit(120s)
  tab = open_window(1280, 800)
  stroke_a_loop(tab, -100, 100, 2s, 4)
  wait(500ms)
  stroke_a_loop(tab, -100, 100, 2s, 4)
  wait(1050ms)
  expect loop_places(tab) == [(50, 0), (0, 0)]
  tab.click("Remove loop I")
  expect loop_places(tab) == [(0, 0)]
  expect tab.texts(css("#loops b")) == ["II"] and tab.texts(css(".loop .numeral")) == ["II"]
  tab.click("Undo")
  expect loop_places(tab) == [(-100, 0), (0, 0)]
  tab.click("Redo")
  expect loop_places(tab) == [(0, 0)]
}

test "pausing isn't a step, and only a new loop ends it" {
  tab = open_window(1280, 800)
  leave_two_drones(tab)
  tab.click("Pause loops")
  tab.click("Undo")
  expect laps(tab) == ["resting"] and loop_counts(tab) == []
  tab.click("Redo")
  tab.click("Let a finger drift")
  wait(1s)
  expect loop_counts(tab) == [] and rings(tab) == ["1"]
  rest_a_loop(tab, 0, 0)
  expect loop_counts(tab) == ["1", "1", "1"] and tab.is_visible("Pause loops")
}

test "a phrase carries on past a loop's removal, which is still a step of its own" {
  tab = open_window(1280, 800)
  leave_two_drones(tab)
  for label in ["C4", "Pause loops", "D4", "Remove loop I", "E4", "Play loops", "F4"] {
    tab.click(label)
    wait(300ms)
  }

  for (notes, loops) in [(4, 1), (2, 1), (2, 2), (6, 2)] {
    expect batch_in(tab).played.beats.size == notes and laps(tab).size == loops
    tab.click("Undo")
  }
}

test "the notice of a seventh loop lasts five seconds, or until there's room" {
  set_time_limit(120s)
  tab = open_window(1280, 800, address: "/#n700.60" + "_l0.0".repeat(6))
  rest_a_loop(tab, 0, 60)
  wait(4800ms)
  expect tab.is_visible(css(".refusal"))
  wait(400ms)
  expect not tab.is_visible(css(".refusal"))

  // A stroke that began while there were six leaves none.
  hold(tab, 0, 60)
  point(tab, 80, 60)
  expect tab.is_visible(css(".refusal"))
  tab.press_in("Remove loop I", "enter")
  expect not tab.is_visible(css(".refusal"))
  tab.pointer_up()
  expect laps(tab).size == 5 and tab.is_visible("Play loops")
}
