// Which strokes leave a loop, and which don't.
import test_tabs { css, wait }
import ../dough/sheet { Sheet }
import ./hands {
  Hand, batch_in, count, hold, laps, leave_two_drones, lit_keys, loop_counts, loop_places, notes_at,
  open_window, point, put_down, rest_a_loop, rings, stroke_a_loop,
}

with test_tabs

test "a press leaves a finger resting, which the readout doesn't list" {
  set_time_limit(120s)
  tab = open_window(1280, 800)
  leave_two_drones(tab)
  expect loop_places(tab) == [(-220, 0), (120, 0)] and loop_counts(tab) == ["1", "1"]
  expect laps(tab) == ["resting", "resting"]
  wait(1m)
  expect lit_keys(tab) == ["C4", "A4"] and rings(tab).is_empty()
  expect notes_at(tab, 30, 0) == ["D5"] and count(tab) == "1 layer"
  expect batch_in(tab).dough == Sheet()
}

test "the keyboard leaves a loop, and so does each of several fingers" {
  tab = open_window(1280, 800)
  for key in ["4", "space", "right", "right"] { tab.press_in("The dough", key) }
  expect rings(tab) == ["1"] and loop_places(tab) == []
  tab.finger_down(css("#hands"), -100.0, 50.0, finger: 1)
  tab.finger_down(css("#hands"), 100.0, -50.0, finger: 2)
  wait(1200ms)
  tab.press("space")
  tab.finger_move(css("#hands"), 100.0, 90.0, finger: 2)
  wait(300ms)
  for finger in [1, 2] { tab.finger_up(finger: finger) }
  expect loop_places(tab) == [(30, 0), (-100, 50), (100, -50)]
  expect batch_in(tab).loops.all().map(it => it.route.lap()) == [1200, 0, 1500]
}

test "Escape or Undo in mid-stroke leaves no loop, and takes back nothing else" {
  set_time_limit(120s)
  tab = open_window(1280, 800)
  rest_a_loop(tab, 120, 0)
  hand = Hand.all[each(0..Hand.all.size)]
  put_down(tab, hand)
  tab.press(each("escape", "ctrl+z"))
  match hand {
    :mouse => tab.pointer_up()
    :finger => tab.finger_up()
    :keyboard => tab.press("tab")
  }

  expect loop_places(tab) == [(120, 0)] and rings(tab).is_empty() and tab.is_disabled("Redo")
}

test "a canceled stroke leaves no loop" {
  tab = open_window(1280, 800)
  tab.click("Loop")
  tab.finger_down(css("#hands"), 0.0, 0.0)
  tab.finger_move(css("#hands"), 90.0, 0.0)
  expect tab.is_enabled("Undo")
  tab.cancel_touch()
  expect loop_places(tab) == [] and rings(tab).is_empty() and tab.is_disabled("Undo")
}

test "moving the focus away in mid-stroke counts as lifting" {
  tab = open_window(1280, 800)
  for key in ["4", "space", "right", "tab"] { tab.press_in("The dough", key) }
  expect laps(tab) == ["1.0 s"] and rings(tab).is_empty()
}

test "each lap is listed, and a seventh stroke is only a touch" {
  set_time_limit(240s)
  tab = open_window(1280, 800)
  stroke_a_loop(tab, 0, 60, 320ms, 4)
  for time in [700ms, 1s] {
    wait(time)
    expect loop_places(tab) == [(60, 0)]
  }

  stroke_a_loop(tab, 0, 60, 2340ms, 4)
  stroke_a_loop(tab, 0, 225, 45s, 9)
  expect laps(tab) == ["1.0 s", "2.4 s", "30.0 s"]
  expect batch_in(tab).loops.all()[2].route.spots.map(it => it.x).max() == 150
  for x in [-50, -100, -150] { rest_a_loop(tab, x, 0) }

  six = tab.address()
  hold(tab, 0, 90)
  point(tab, 220, 90)
  expect rings(tab) == ["1"] and lit_keys(tab).has("E4")
  tab.pointer_up()
  expect tab.address() == six and tab.has_text(css("#hint"), "Six loops is the most")
  expect tab.is_visible("Six loops is the most, so that's only a touch.")
  tab.click("Undo")
  expect not tab.is_visible("Six loops is the most, so that's only a touch.")
  expect laps(tab).size == 5 and not tab.has_text(css("#hint"), "Six loops is the most")
}

test "if two fingers are after the last place, the first to lift gets it" {
  tab = open_window(1280, 800)
  for x in 1..=5 { rest_a_loop(tab, 40 * x, 0) }
  tab.finger_down(css("#hands"), -100.0, 0.0, finger: 1)
  tab.finger_down(css("#hands"), -200.0, 0.0, finger: 2)
  for finger in [2, 1] { tab.finger_up(finger: finger) }
  expect loop_places(tab)[5..] == [(-200, 0)] and tab.is_visible(css(".refusal"))
  tab.click("Undo")
  expect loop_places(tab).size == 5
}

test "the notice of a seventh loop lasts five seconds, or until there's room" {
  set_time_limit(120s)
  tab = open_window(1280, 800, address: "/#n700.60" + "_l0.0".repeat(6))
  rest_a_loop(tab, 0, 60)
  wait(4800ms)
  expect tab.is_visible(css(".refusal"))
  wait(400ms)
  expect not tab.is_visible(css(".refusal"))

  // A stroke that began while there were six leaves none.
  hold(tab, 0, 60)
  point(tab, 80, 60)
  expect tab.is_visible(css(".refusal"))
  tab.press_in("Remove loop I", "enter")
  expect not tab.is_visible(css(".refusal"))
  tab.pointer_up()
  expect laps(tab).size == 5 and tab.is_visible("Play loops")
}
