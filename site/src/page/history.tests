// What makes a step for Undo, and in what order.
import test_tabs { css, open_tab }
import ../dough/sheet { Sheet }
import ./hands {
  batch_in, drag, hold, lit_keys, loop_counts, loop_places, notes_at, opacity_at, open_window,
  paces, point, press_pace, rest_a_loop, stroke_a_loop,
}
import ./links { sweep }

with test_tabs

test "a whole drag is one step to undo, and so is a fresh sheet" {
  tab = open_tab("/")
  expect tab.is_disabled("Fresh sheet")
  drag(tab, "Pull", (230, 0), (400, 0))
  tab.click("Fresh sheet")
  expect notes_at(tab, 400, 0) == []
  tab.click("Undo")
  expect notes_at(tab, 400, 0) == ["E4"] and opacity_at(tab, 400, 0) > 200
  tab.click("Undo")
  expect tab.is_disabled("Undo") and opacity_at(tab, 400, 0) == 0
  tab.click("Redo")
  expect notes_at(tab, 400, 0) == ["E4"]
}

test "a tap, or a drag on bare cloth, leaves nothing to undo" {
  tab = open_tab("/")
  for chosen in ["Pull", "Fold"] {
    drag(tab, chosen, (0, 0), (0, 0))
    drag(tab, chosen, (400, 0), (500, 0))
  }

  expect tab.is_disabled("Undo")
}

test "Undo keeps 200 steps" {
  set_time_limit(600s)
  tab = open_tab("/#n700.60_l{sweep}")
  press_pace(tab, "I", times: 201)
  for _ in 0..200 {
    expect tab.is_enabled("Undo")
    tab.click("Undo")
  }

  expect tab.is_disabled("Undo") and paces(tab) == ["1/2 speed"]
}

test "dough moves under a loop in mid-drag, and Undo goes back through both in order" {
  tab = open_window(1280, 800)
  rest_a_loop(tab, 410, 0)
  expect loop_counts(tab) == ["0"] and lit_keys(tab) == []
  tab.click("Pull")
  hold(tab, 220, 0)
  point(tab, 500, 0)
  expect loop_counts(tab) == ["1"] and lit_keys(tab) == ["E4"]
  point(tab, 600, 0)
  tab.pointer_up()
  expect loop_counts(tab) == ["0"] and loop_places(tab) == [(410, 0)]
  tab.click("Undo")
  expect batch_in(tab).dough == Sheet() and loop_places(tab) == [(410, 0)]
  tab.click("Undo")
  expect loop_places(tab) == [] and tab.is_disabled("Undo")
  tab.click("Redo")
  expect loop_places(tab) == [(410, 0)]
}

test "a loop that's left while another finger pulls is a step before that pull" {
  tab = open_window(1280, 800)
  tab.finger_down(css("#hands"), 220.0, 0.0, finger: 1)
  tab.finger_move(css("#hands"), 400.0, 0.0, finger: 1)
  tab.press("4")
  tab.finger_down(css("#hands"), 380.0, 0.0, finger: 2)
  for finger in [2, 1] { tab.finger_up(finger: finger) }
  expect loop_counts(tab) == ["1"]
  tab.click("Undo")
  expect loop_counts(tab) == ["0"] and batch_in(tab).dough == Sheet()
}

test "a press while another finger pulls is a step before that pull" {
  set_time_limit(120s)
  tab = open_window(1280, 800)
  stroke_a_loop(tab, 0, 60, 300ms, 3)
  tab.click("Pull")
  tab.finger_down(css("#hands"), 220.0, 0.0)
  tab.finger_move(css("#hands"), 400.0, 0.0)
  tab.press_in(css(".pace"), "enter")
  tab.finger_up()
  expect batch_in(tab).dough != Sheet() and paces(tab) == ["1/2 speed"]
  tab.click("Undo")
  expect batch_in(tab).dough == Sheet() and paces(tab) == ["1/2 speed"]
}
