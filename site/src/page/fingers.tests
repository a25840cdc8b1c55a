// Touching, pulling and folding.
import test_tabs { BrowserTab, css, open_tab }
import ../dough/sheet { Sheet }
import ./hands { batch_in, count, drag, hold, notes_at, opacity_at, open_window, point, rings }

with test_tabs

test "a touch says what's under it, until it's lifted" {
  tab = open_tab("/")
  tab.click("Touch")
  hold(tab, 0, 0)
  expect count(tab) == "1 layer" and rings(tab) == ["1"]
  expect tab.texts(css("#readout li")) == ["D5 at 2.00 s 2.00 mm plain"]
  point(tab, 350, 0)
  expect count(tab) == "0 layers" and rings(tab) == ["0"]
  expect tab.is_visible("Bare cloth, and silence. Dough tears below 0.25 mm.")
  tab.pointer_up()
  expect rings(tab).is_empty() and tab.is_disabled("Undo")
}

test "several fingers touch at once, and an interruption lifts them all" {
  tab = open_tab("/")
  tab.finger_down(css("#hands"), -350.0, 0.0, finger: 1)
  tab.finger_down(css("#hands"), 100.0, 0.0, finger: 2)
  expect rings(tab) == ["0", "1"] and count(tab) == "1 layer"
  tab.finger_up(finger: 2)
  expect rings(tab) == ["0"] and count(tab) == "0 layers"
  tab.cancel_touch()
  expect rings(tab).is_empty()
}

test "a pull thins the dough, and one that goes too far tears it" {
  tab = open_tab("/")
  drag(tab, "Pull", (140, 0), (400, 0))
  expect notes_at(tab, 400, 0) == ["A4"]
  expect notes_at(tab, 150, 0) == ["D5"] and tab.has_text(css("#readout"), "airy")
  expect 70 < opacity_at(tab, 250, 0) < 150

  drag(tab, "Pull", (400, 0), (620, 0))
  expect notes_at(tab, 350, 0) == [] and count(tab) == "0 layers"
  expect opacity_at(tab, 350, 0) == 0
}

test "a fold makes a chord, which is counted and listed from the top down" {
  tab = open_tab("/")
  drag(tab, "Fold", (-230, 0), (110, 0))
  expect tab.has_text(css("#hint"), "3 folds left.")
  expect notes_at(tab, 110, 0) == ["C4", "A4"] and count(tab) == "2 layers"
  tab.pointer_down()
  expect rings(tab) == ["2"]
  tab.pointer_up()
  expect notes_at(tab, 220, 0) == ["E4"] and notes_at(tab, -150, 0) == []
  expect opacity_at(tab, -150, 0) == 0
}

test "after four folds the page says that there are no more, and means it" {
  tab = open_tab("/")
  drag(tab, "Fold", (200, 0), (-200, 0))
  drag(tab, "Fold", (-100, 100), (-100, -100))
  drag(tab, "Fold", (-260, -50), (0, -50))
  drag(tab, "Fold", (-50, -150), (-50, 0))
  expect tab.has_text(css("#hint"), "as many folds as a sheet will take")
  drag(tab, "Fold", (-110, -40), (-20, -40))
  expect notes_at(tab, -90, -40).size == 16 and count(tab) == "16 layers"
}

test "a pull stays a pull if the tool is changed halfway" {
  tab = open_tab("/")
  hold(tab, 230, 0)
  tab.press("2")
  point(tab, 400, 0)
  tab.pointer_up()
  expect notes_at(tab, 400, 0) == ["E4"] and tab.has_text(css("#hint"), "4 folds left.")
}

test "a second finger only listens, and an interrupted fold falls back" {
  tab = open_tab("/")
  tab.click("Fold")
  tab.finger_down(css("#hands"), -230.0, 0.0, finger: 1)
  tab.finger_down(css("#hands"), 240.0, 0.0, finger: 2)
  tab.finger_move(css("#hands"), 50.0, 0.0, finger: 2)
  expect rings(tab) == ["1", "1"]
  tab.finger_move(css("#hands"), 110.0, 0.0, finger: 1)
  expect rings(tab) == ["2", "2"]
  tab.finger_up(finger: 2)
  tab.cancel_touch()
  expect notes_at(tab, 110, 0) == ["A4"] and tab.is_disabled("Undo")
}

fn pull_with_a_finger(tab: BrowserTab) {
  tab.finger_down(css("#hands"), 220.0, 0.0)
  tab.finger_move(css("#hands"), 380.0, 0.0)
}

test "a pull that the browser cancels is kept, as one step for Undo" {
  lifted = open_window(1280, 800)
  pull_with_a_finger(lifted)
  lifted.finger_up()
  wanted = batch_in(lifted)

  tab = open_window(1280, 800)
  pull_with_a_finger(tab)
  tab.cancel_touch()
  expect rings(tab).is_empty() and batch_in(tab) == wanted
  expect notes_at(tab, 400, 0) == ["E4"] and tab.has_text(css("#readout li"), "at 3.80 s")
  tab.click("Undo")
  expect batch_in(tab).dough == Sheet() and tab.is_disabled("Undo")
}

type Ending = lifted | canceled

test "however a touch ends, only a canceled fold is lost, whichever tool is chosen by then" {
  set_time_limit(120s)
  tab = open_window(390, 800)
  (chosen, ending) = (each("Pull", "Fold"), each(Ending.lifted, Ending.canceled))
  tab.click(chosen)
  tab.finger_down(css("#hands"), 220.0, 0.0, finger: 2)
  tab.finger_down(css("#hands"), -100.0, 0.0, finger: 1)
  tab.finger_move(css("#hands"), 0.0, 200.0, finger: 2)
  tab.press(each("1", "2", "3"))
  match ending {
    :lifted => for finger in [1, 2] { tab.finger_up(finger: finger) }
    :canceled => tab.cancel_touch()
  }

  is_kept = chosen == "Pull" or ending == :lifted
  expect rings(tab).is_empty() and notes_at(tab, 0, 200) == if is_kept { ["E4"] } else { [] }
  if is_kept { tab.click("Undo") }
  expect notes_at(tab, 220, 0) == ["E4"] and tab.is_disabled("Undo")
}

test "the dough can be worked with the keyboard alone" {
  tab = open_tab("/")
  tab.press_in("The dough", "2")
  for key in ["left", "left", "left", "space", "right", "right", "right", "right"] {
    tab.press(key)
  }

  expect tab.texts(css("#readout b")) == ["E5", "D5"] and rings(tab) == ["2"]

  (ending, layers) = each(("space", "2 layers"), ("tab", "2 layers"), ("escape", "1 layer"))
  tab.press(ending)
  expect count(tab) == layers and rings(tab).is_empty()
}

test "Escape drops a pull" {
  tab = open_tab("/")
  for key in ["space", "right", "right"] { tab.press_in("The dough", key) }
  expect not tab.is_disabled("Fresh sheet")
  tab.press("escape")
  expect tab.is_disabled("Fresh sheet") and tab.is_disabled("Undo") and rings(tab).is_empty()
}

test "Escape doesn't drop the mouse's pull, and under a still press Undo drops only that press" {
  tab = open_window(1280, 800)
  hold(tab, 0, 0)
  point(tab, 100, 0)
  tab.press("escape")
  tab.pointer_up()
  pulled = tab.address()
  expect pulled.ends_with("_p0.0" + ".20.0".repeat(5))

  hold(tab, 0, 0)
  tab.press("ctrl+z")
  expect tab.address() == pulled and rings(tab) == ["1"]
  point(tab, -60, 0)
  tab.pointer_up()
  expect tab.address() == pulled
  tab.press("ctrl+z")
  expect batch_in(tab).dough == Sheet() and tab.is_disabled("Undo")
}
