import test_tabs { css, open_tab, wait }
import ./hands { are_at, count, drag, hold, open_window, rings }

with test_tabs

test "a drifting finger plays the phrase in order, gives way to a real one, and stops" {
  tab = open_tab("/")
  tab.click("Let a finger drift")
  wait(1s)
  expect tab.texts(css("#readout b")) == ["C4"] and rings(tab) == ["1"]
  wait(2s)
  expect tab.texts(css("#readout b")) == ["G4"]
  hold(tab, 230, 0)
  wait(100ms)
  expect tab.texts(css("#readout b")) == ["E4"] and rings(tab) == ["1", "1"]
  tab.pointer_up()
  tab.click("Let a finger drift")
  wait(100ms)
  expect rings(tab).is_empty()
}

test "a finger drifts at a steady pace, starts over at the far end, and is no step" {
  set_time_limit(120s)
  tab = open_window(1280, 800)
  tab.click("Let a finger drift")
  for (time, x) in [(9s, 38), (6500ms, 255), (1500ms, -221)] {
    wait(time)
    expect are_at(tab, [(x, 0)], within: 2, ring: ".touch")
  }

  expect tab.texts(css("#readout b")) == ["C4"] and tab.is_disabled("Undo")
}

test "a finger drifts along the row that was last touched" {
  tab = open_tab("/")
  drag(tab, "Fold", (0, 150), (0, 50))
  drag(tab, "Touch", (0, 80), (0, 80))
  tab.click("Let a finger drift")
  wait(2s)
  expect rings(tab) == ["2"]
}

test "a finger drifts on dough that's folded far away, or into a narrow strip" {
  tab = open_tab(each("/#n700.60_f0.0.0.1000", "/#n700.60_f0.-100.0.100_f0.0.0.160_f0.160.0.70"))
  tab.click("Let a finger drift")
  wait(100ms)
  expect rings(tab).size == 1 and count(tab) != "0 layers"
}
