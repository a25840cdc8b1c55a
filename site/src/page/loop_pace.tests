import test_tabs { css, wait }
import ../dough/sheet { Sheet }
import ./hands {
  are_at, batch_in, drag, laps, leave_the_sweep, lit_keys, loop_counts, loop_places, open_window,
  paces, press_pace, rest_a_loop, stroke_a_loop,
}

with test_tabs

test "presses go through the four paces, and a resting loop has none" {
  set_time_limit(120s)
  tab = open_window(1280, 800)
  leave_the_sweep(tab)
  rest_a_loop(tab, 120, 0)
  expect laps(tab) == ["2.0 s", "resting"] and paces(tab) == ["as drawn"]
  for (pace, lap) in [
    ("1/2 speed", "4.0 s"), ("1/4 speed", "8.0 s"), ("1/8 speed", "16.0 s"), ("as drawn", "2.0 s"),
  ] {
    press_pace(tab, "I")
    expect laps(tab) == [lap, "resting"] and paces(tab) == [pace]
    expect batch_in(tab).dough == Sheet()
  }
}

test "a slowed loop carries on from where it is, and into its next lap" {
  set_time_limit(120s)
  tab = open_window(1280, 800)
  leave_the_sweep(tab)
  wait(500ms)
  expect are_at(tab, [(-100, 0)])
  press_pace(tab, "I")
  expect loop_places(tab) == [(-100, 0)]
  wait(1500ms)
  expect are_at(tab, [(50, 0)]) and lit_keys(tab) == ["D5"]
  wait(2s)
  expect are_at(tab, [(-150, 0)]) and lit_keys(tab) == ["G4"]
}

test "a paused loop stays still and silent as it's slowed, and plays on at its new pace" {
  set_time_limit(120s)
  tab = open_window(1280, 800)
  leave_the_sweep(tab)
  wait(500ms)
  tab.click("Pause loops")
  for _ in 0..3 {
    press_pace(tab, "I")
    wait(300ms)
    expect loop_places(tab) == [(-100, 0)] and loop_counts(tab) == [] and lit_keys(tab) == []
  }

  tab.click("Play loops")
  wait(2s)
  expect are_at(tab, [(-50, 0)]) and lit_keys(tab) == ["E5"]
  wait(6s)
  expect are_at(tab, [(100, 0)]) and lit_keys(tab) == ["A4"]
  press_pace(tab, "I")
  wait(250ms)
  expect are_at(tab, [(150, 0)])
}

test "slowing a loop leaves its twin alone" {
  set_time_limit(120s)
  tab = open_window(1280, 800)
  leave_the_sweep(tab)
  wait(2s)
  leave_the_sweep(tab)
  wait(500ms)
  expect are_at(tab, [(-100, 0), (-100, 0)])
  press_pace(tab, "II")
  wait(1250ms)
  expect are_at(tab, [(150, 0), (25, 0)]) and laps(tab) == ["2.0 s", "4.0 s"]
  expect loop_counts(tab) == ["1", "1"] and lit_keys(tab) == ["A4", "D5"]
}

test "Undo and Redo change a pace with no jump, and a removed loop comes back at its pace" {
  set_time_limit(120s)
  tab = open_window(1280, 800)
  leave_the_sweep(tab)
  wait(500ms)
  press_pace(tab, "I")
  wait(1500ms)
  tab.click("Undo")
  expect loop_places(tab) == [(50, 0)] and laps(tab) == ["2.0 s"]
  wait(250ms)
  expect are_at(tab, [(100, 0)])
  tab.click("Redo")
  expect loop_places(tab) == [(100, 0)]
  wait(500ms)
  expect are_at(tab, [(150, 0)])
  tab.click("Remove loop I")
  tab.click("Undo")
  expect loop_places(tab) == [(-200, 0)] and laps(tab) == ["4.0 s"]
  wait(1s)
  expect are_at(tab, [(-100, 0)])

  // A new loop doesn't get the pace of the one whose seat it takes.
  tab.click("Remove loop I")
  leave_the_sweep(tab)
  wait(500ms)
  expect are_at(tab, [(-100, 0)]) and paces(tab) == ["as drawn"]
}

test "the wait at a lap's end slows too, whatever is done to the dough" {
  set_time_limit(240s)
  tab = open_window(1280, 800)
  stroke_a_loop(tab, 0, 60, 300ms, 3)
  expect laps(tab) == ["1.0 s"]
  press_pace(tab, "I", times: 2)
  for change in ["", "Pull", "Fresh sheet", "Sour cherry", "C4"] {
    match change {
      "" => {}
      "Pull" => drag(tab, "Pull", (220, 0), (300, 0))
      else => tab.click(change)
    }

    expect laps(tab) == ["4.0 s"] and paces(tab) == ["1/4 speed"]
    for (time, x) in [(600ms, 30), (600ms, 60), (2780ms, 60), (20ms, 0)] {
      wait(time)
      expect are_at(tab, [(x, 0)])
    }
  }
}

test "the button works from the keyboard, names its loop, and is one step for each press" {
  set_time_limit(120s)
  tab = open_window(1280, 800)
  rest_a_loop(tab, 120, 0)
  stroke_a_loop(tab, 0, 60, 300ms, 3)
  tab.click("Pause loops")
  tab.press_in("Remove loop I", "tab")
  expect tab.is_focused("Pace of loop II: as drawn")
  for key in ["enter", "space", "enter", "space"] { tab.press(key) }
  for pace in ["1/8 speed", "1/4 speed", "1/2 speed", "as drawn"] {
    tab.press("ctrl+z")
    expect tab.is_focused("Pace of loop II: {pace}") and tab.is_visible("Play loops")
  }

  tab.press("ctrl+z")
  expect laps(tab) == ["resting"]
}

test "a double click is two presses" {
  tab = open_window(1280, 800)
  stroke_a_loop(tab, 0, 60, 300ms, 3)
  tab.double_click(css(".pace"))
  expect paces(tab) == ["1/4 speed"]
}
