// Where a phrase ends, and which steps for Undo it makes.
import test_tabs { open_tab, wait }
import ./hands { batch_in, drag, laps, leave_two_drones, notes_at, open_window, stroke_a_loop }

with test_tabs

test "a pause ends a phrase, and so does touching the dough" {
  tab = open_tab("/")
  tab.press("a")
  wait(3s)
  tab.press("s")
  expect notes_at(tab, -200, 0) == ["D4"]
  drag(tab, "Pull", (0, 0), (50, 0))
  tab.press("d")
  expect notes_at(tab, -200, 0) == ["E4"]
}

test "a new phrase is a step, even if it's just like the last" {
  tab = open_tab("/")
  for _ in 0..2 {
    tab.press("a")
    wait(3s)
  }

  for notes in [1, 6] {
    tab.click("Undo")
    expect batch_in(tab).played.beats.size == notes
  }
}

test "a phrase carries on past a loop's removal, which is still a step of its own" {
  tab = open_window(1280, 800)
  leave_two_drones(tab)
  for label in ["C4", "Pause loops", "D4", "Remove loop I", "E4", "Play loops", "F4"] {
    tab.click(label)
    wait(300ms)
  }

  for (notes, loops) in [(4, 1), (2, 1), (2, 2), (6, 2)] {
    expect batch_in(tab).played.beats.size == notes and laps(tab).size == loops
    tab.click("Undo")
  }
}

test "a phrase carries on past a change of pace, which is still a step of its own" {
  set_time_limit(120s)
  tab = open_window(1280, 800)
  stroke_a_loop(tab, 0, 60, 300ms, 3)
  for label in ["C4", "D4", "Pace of loop I: as drawn", "E4", "F4"] {
    tab.click(label)
    wait(300ms)
  }

  expect tab.is_visible("Listening: 4 of 12")
  for (notes, lap) in [(4, "2.0 s"), (2, "2.0 s"), (2, "1.0 s"), (6, "1.0 s")] {
    expect batch_in(tab).played.beats.size == notes and laps(tab) == [lap]
    tab.click("Undo")
  }
}
