import test_tabs { css, wait }
import ../dough/sheet { Sheet }
import ./hands {
  are_at, batch_in, drag, laps, leave_the_sweep, lit_keys, loop_counts, loop_places,
  open_for_a_friend, open_window, paces, press_pace, rest_a_loop, stroke_a_loop,
}
import ./links { sweep }

with test_tabs

test "presses go through the four paces, and a resting loop has none" {
  set_time_limit(120s)
  tab = open_window(1280, 800)
  leave_the_sweep(tab)
  rest_a_loop(tab, 120, 0)
  expect laps(tab) == ["2.0 s", "resting"] and paces(tab) == ["as drawn"]
  for (pace, lap) in [
    ("1/2 speed", "4.0 s"), ("1/4 speed", "8.0 s"), ("1/8 speed", "16.0 s"), ("as drawn", "2.0 s"),
  ] {
    press_pace(tab, "I")
    expect laps(tab) == [lap, "resting"] and paces(tab) == [pace]
    expect batch_in(tab).dough == Sheet()
  }
}

test "a slowed loop carries on from where it is, and into its next lap" {
  set_time_limit(120s)
  tab = open_window(1280, 800)
  leave_the_sweep(tab)
  wait(500ms)
  expect are_at(tab, [(-100, 0)])
  press_pace(tab, "I")
  expect loop_places(tab) == [(-100, 0)]
  wait(1500ms)
  expect are_at(tab, [(50, 0)]) and lit_keys(tab) == ["D5"]
  wait(2s)
  expect are_at(tab, [(-150, 0)]) and lit_keys(tab) == ["G4"]
}

test "a paused loop stays still and silent as it's slowed, and plays on at its new pace" {
  set_time_limit(120s)
  tab = open_window(1280, 800)
  leave_the_sweep(tab)
  wait(500ms)
  tab.click("Pause loops")
  for _ in 0..3 {
    press_pace(tab, "I")
    wait(300ms)
    expect loop_places(tab) == [(-100, 0)] and loop_counts(tab) == [] and lit_keys(tab) == []
  }

  tab.click("Play loops")
  wait(2s)
  expect are_at(tab, [(-50, 0)]) and lit_keys(tab) == ["E5"]
  wait(6s)
  expect are_at(tab, [(100, 0)]) and lit_keys(tab) == ["A4"]
  press_pace(tab, "I")
  wait(250ms)
  expect are_at(tab, [(150, 0)])
}

test "slowing a loop leaves its twin alone" {
  set_time_limit(120s)
  tab = open_window(1280, 800)
  leave_the_sweep(tab)
  wait(2s)
  leave_the_sweep(tab)
  wait(500ms)
  expect are_at(tab, [(-100, 0), (-100, 0)])
  press_pace(tab, "II")
  wait(1250ms)
  expect are_at(tab, [(150, 0), (25, 0)]) and laps(tab) == ["2.0 s", "4.0 s"]
  expect loop_counts(tab) == ["1", "1"] and lit_keys(tab) == ["A4", "D5"]
}

test "Undo and Redo change a pace with no jump, and a removed loop comes back at its pace" {
  set_time_limit(120s)
  tab = open_window(1280, 800)
  leave_the_sweep(tab)
  wait(500ms)
  press_pace(tab, "I")
  wait(1500ms)
  tab.click("Undo")
  expect loop_places(tab) == [(50, 0)] and laps(tab) == ["2.0 s"]
  wait(250ms)
  expect are_at(tab, [(100, 0)])
  tab.click("Redo")
  expect loop_places(tab) == [(100, 0)]
  wait(500ms)
  expect are_at(tab, [(150, 0)])
  tab.click("Remove loop I")
  tab.click("Undo")
  expect loop_places(tab) == [(-200, 0)] and laps(tab) == ["4.0 s"]
  wait(1s)
  expect are_at(tab, [(-100, 0)])

  // A new loop doesn't get the pace of the one whose seat it takes.
  tab.click("Remove loop I")
  leave_the_sweep(tab)
  wait(500ms)
  expect are_at(tab, [(-100, 0)]) and paces(tab) == ["as drawn"]
}

test "the wait at a lap's end slows too, whatever is done to the dough" {
  set_time_limit(240s)
  tab = open_window(1280, 800)
  stroke_a_loop(tab, 0, 60, 300ms, 3)
  expect laps(tab) == ["1.0 s"]
  press_pace(tab, "I", times: 2)
  for change in ["", "Pull", "Fresh sheet", "Sour cherry", "C4"] {
    match change {
      "" => {}
      "Pull" => drag(tab, "Pull", (220, 0), (300, 0))
      else => tab.click(change)
    }

    expect laps(tab) == ["4.0 s"] and paces(tab) == ["1/4 speed"]
    for (time, x) in [(600ms, 30), (600ms, 60), (2780ms, 60), (20ms, 0)] {
      wait(time)
      expect are_at(tab, [(x, 0)])
    }
  }
}

test "the button works from the keyboard, names its loop, and is one step for each press" {
  set_time_limit(120s)
  tab = open_window(1280, 800)
  rest_a_loop(tab, 120, 0)
  stroke_a_loop(tab, 0, 60, 300ms, 3)
  tab.click("Pause loops")
  tab.press_in("Remove loop I", "tab")
  expect tab.is_focused("Pace of loop II: as drawn")
  for key in ["enter", "space", "enter", "space"] { tab.press(key) }
  for pace in ["1/8 speed", "1/4 speed", "1/2 speed", "as drawn"] {
    tab.press("ctrl+z")
    expect tab.is_focused("Pace of loop II: {pace}") and tab.is_visible("Play loops")
  }

  tab.press("ctrl+z")
  expect laps(tab) == ["resting"]
}

test "a double click is two presses" {
  tab = open_window(1280, 800)
  stroke_a_loop(tab, 0, 60, 300ms, 3)
  tab.double_click(css(".pace"))
  expect paces(tab) == ["1/4 speed"]
}

test "a phrase carries on past a change of pace, which is still a step of its own" {
  set_time_limit(120s)
  tab = open_window(1280, 800)
  stroke_a_loop(tab, 0, 60, 300ms, 3)
  for label in ["C4", "D4", "Pace of loop I: as drawn", "E4", "F4"] {
    tab.click(label)
    wait(300ms)
  }

  expect tab.is_visible("Listening: 4 of 12")
  for (notes, lap) in [(4, "2.0 s"), (2, "2.0 s"), (2, "1.0 s"), (6, "1.0 s")] {
    expect batch_in(tab).played.beats.size == notes and laps(tab) == [lap]
    tab.click("Undo")
  }
}

test "a press while another finger pulls is a step before that pull" {
  set_time_limit(120s)
  tab = open_window(1280, 800)
  stroke_a_loop(tab, 0, 60, 300ms, 3)
  tab.click("Pull")
  tab.finger_down(css("#hands"), 220.0, 0.0)
  tab.finger_move(css("#hands"), 400.0, 0.0)
  tab.press_in(css(".pace"), "enter")
  tab.finger_up()
  expect batch_in(tab).dough != Sheet() and paces(tab) == ["1/2 speed"]
  tab.click("Undo")
  expect batch_in(tab).dough == Sheet() and paces(tab) == ["1/2 speed"]
}

test "a slowed loop keeps its pace through a reload, and in a friend's window" {
  set_time_limit(240s)
  tab = open_window(1280, 800)
  leave_the_sweep(tab)
  wait(500ms)
  press_pace(tab, "I", times: 2)
  tab.click("Copy link")
  tab.reload()
  expect loop_places(tab) == [(-200, 0)] and laps(tab) == ["8.0 s"]

  friend = open_for_a_friend(tab)
  wait(1s)
  expect loop_places(friend) == [(-200, 0)] and paces(friend) == ["1/4 speed"]
  friend.click("Play loops")
  wait(2s)
  expect are_at(friend, [(-100, 0)])
}

test "a link that differs only in a pace still replaces the loop, at its start" {
  set_time_limit(120s)
  tab = open_window(1280, 800, address: "/#n700.60_s2.{sweep}")
  tab.click("Play loops")
  wait(1s)
  tab.visit("/#n700.60_s8.{sweep}")
  expect loop_places(tab) == [(-200, 0)] and laps(tab) == ["16.0 s"]
  tab.click("Play loops")
  wait(2s)
  expect are_at(tab, [(-150, 0)])
  tab.click("Undo")
  expect loop_places(tab) == [(-200, 0)] and laps(tab) == ["4.0 s"]
}
