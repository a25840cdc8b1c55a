import test_tabs { BrowserTab, css, open_tab, wait }
import ../dough/sheet { Sheet }
import ./hands {
  are_at, batch_in, count, drag, hold, notes_at, opacity_at, open_window, paces, point, press_pace,
  rings,
}
import ./links { sweep }

with test_tabs

test "a pull thins the dough, and one that goes too far tears it" {
  tab = open_tab("/")
  drag(tab, "Pull", (140, 0), (400, 0))
  expect notes_at(tab, 400, 0) == ["A4"]
  expect notes_at(tab, 150, 0) == ["D5"] and tab.has_text(css("#readout"), "airy")
  expect 70 < opacity_at(tab, 250, 0) < 150

  drag(tab, "Pull", (400, 0), (620, 0))
  expect notes_at(tab, 350, 0) == [] and count(tab) == "0 layers"
  expect opacity_at(tab, 350, 0) == 0
}

test "a fold makes a chord, which is counted and listed from the top down" {
  tab = open_tab("/")
  drag(tab, "Fold", (-230, 0), (110, 0))
  expect tab.has_text(css("#hint"), "3 folds left.")
  expect notes_at(tab, 110, 0) == ["C4", "A4"] and count(tab) == "2 layers"
  tab.pointer_down()
  expect rings(tab) == ["2"]
  tab.pointer_up()
  expect notes_at(tab, 220, 0) == ["E4"] and notes_at(tab, -150, 0) == []
  expect opacity_at(tab, -150, 0) == 0
}

test "after four folds the page says that there are no more, and means it" {
  tab = open_tab("/")
  drag(tab, "Fold", (200, 0), (-200, 0))
  drag(tab, "Fold", (-100, 100), (-100, -100))
  drag(tab, "Fold", (-260, -50), (0, -50))
  drag(tab, "Fold", (-50, -150), (-50, 0))
  expect tab.has_text(css("#hint"), "as many folds as a sheet will take")
  drag(tab, "Fold", (-110, -40), (-20, -40))
  expect notes_at(tab, -90, -40).size == 16 and count(tab) == "16 layers"
}

test "a whole drag is one step to undo, and so is a fresh sheet" {
  tab = open_tab("/")
  expect tab.is_disabled("Fresh sheet")
  drag(tab, "Pull", (230, 0), (400, 0))
  tab.click("Fresh sheet")
  expect notes_at(tab, 400, 0) == []
  tab.click("Undo")
  expect notes_at(tab, 400, 0) == ["E4"] and opacity_at(tab, 400, 0) > 200
  tab.click("Undo")
  expect tab.is_disabled("Undo") and opacity_at(tab, 400, 0) == 0
  tab.click("Redo")
  expect notes_at(tab, 400, 0) == ["E4"]
}

test "a tap, or a drag on bare cloth, leaves nothing to undo" {
  tab = open_tab("/")
  for chosen in ["Pull", "Fold"] {
    drag(tab, chosen, (0, 0), (0, 0))
    drag(tab, chosen, (400, 0), (500, 0))
  }

  expect tab.is_disabled("Undo")
}

test "a second finger only listens, and an interrupted fold falls back" {
  tab = open_tab("/")
  tab.click("Fold")
  tab.finger_down(css("#hands"), -230.0, 0.0, finger: 1)
  tab.finger_down(css("#hands"), 240.0, 0.0, finger: 2)
  tab.finger_move(css("#hands"), 50.0, 0.0, finger: 2)
  expect rings(tab) == ["1", "1"]
  tab.finger_move(css("#hands"), 110.0, 0.0, finger: 1)
  expect rings(tab) == ["2", "2"]
  tab.finger_up(finger: 2)
  tab.cancel_touch()
  expect notes_at(tab, 110, 0) == ["A4"] and tab.is_disabled("Undo")
}

test "undoing in the middle of a drag takes back only that drag" {
  tab = open_tab("/")
  drag(tab, "Pull", (230, 0), (400, 0))
  hold(tab, -230, 0)
  point(tab, -400, 0)
  tab.press("ctrl+z")
  point(tab, -420, 0)
  tab.pointer_up()
  expect notes_at(tab, -400, 0) == [] and notes_at(tab, 400, 0) == ["E4"]
  tab.press("ctrl+z")
  expect count(tab) == "0 layers"
  tab.press("ctrl+shift+z")
  expect count(tab) == "1 layer"
}

test "a pull stays a pull if the tool is changed halfway" {
  tab = open_tab("/")
  hold(tab, 230, 0)
  tab.press("2")
  point(tab, 400, 0)
  tab.pointer_up()
  expect notes_at(tab, 400, 0) == ["E4"] and tab.has_text(css("#hint"), "4 folds left.")
}

test "a drifting finger plays the phrase in order, gives way to a real one, and stops" {
  tab = open_tab("/")
  tab.click("Let a finger drift")
  wait(1s)
  expect tab.texts(css("#readout b")) == ["C4"] and rings(tab) == ["1"]
  wait(2s)
  expect tab.texts(css("#readout b")) == ["G4"]
  hold(tab, 230, 0)
  wait(100ms)
  expect tab.texts(css("#readout b")) == ["E4"] and rings(tab) == ["1", "1"]
  tab.pointer_up()
  tab.click("Let a finger drift")
  wait(100ms)
  expect rings(tab).is_empty()
}

test "the dough can be worked with the keyboard alone" {
  tab = open_tab("/")
  tab.press_in("The dough", "2")
  for key in ["left", "left", "left", "space", "right", "right", "right", "right"] {
    tab.press(key)
  }

  expect tab.texts(css("#readout b")) == ["E5", "D5"] and rings(tab) == ["2"]

  (ending, layers) = each(("space", "2 layers"), ("tab", "2 layers"), ("escape", "1 layer"))
  tab.press(ending)
  expect count(tab) == layers and rings(tab).is_empty()
}

test "the readout gives a stretched moment's own time and thickness" {
  tab = open_tab("/")

  // Half a reach behind the hand, a tug of 20 mm moves the dough 10 mm, and thins it by a sixth.
  drag(tab, "Pull", (110, 0), (130, 0))
  point(tab, 10, 0)
  expect tab.texts(css("#readout li")) == ["D5 at 2.00 s 1.67 mm slowed"]
}

test "the readout follows a moment as it's pulled thin, and folded onto another" {
  tab = open_tab("/")
  drag(tab, "Pull", (220, 0), (420, 0))
  point(tab, 170, 0)
  expect tab.texts(css("#readout li")) == ["A4 at 2.90 s 0.69 mm airy"]
  drag(tab, "Fold", (170, 0), (-220, 0))
  expect notes_at(tab, -220, 0) == ["A4", "C4"]

  tab.click("Sour cherry")
  drag(tab, "Pull", (-220, 0), (-420, 0))
  point(tab, -150, 0)
  expect tab.texts(css("#readout li")) == ["D4 at 1.25 s 0.77 mm airy"]
}

test "a finger drifts along the row that was last touched" {
  tab = open_tab("/")
  drag(tab, "Fold", (0, 150), (0, 50))
  drag(tab, "Touch", (0, 80), (0, 80))
  tab.click("Let a finger drift")
  wait(2s)
  expect rings(tab) == ["2"]
}

test "a pull that a stray piano key interrupts comes back with Undo" {
  tab = open_tab("/")
  hold(tab, 230, 0)
  point(tab, 400, 0)
  tab.press("w")
  tab.pointer_up()
  tab.click("Undo")
  expect notes_at(tab, 400, 0) == ["E4"]
}

type Interruption = note | recipe | fresh_sheet | link | redo

test "whatever would replace the dough in the middle of a drag, that drag isn't lost" {
  set_time_limit(120s)
  tab = open_tab("/")
  tab.click("Poppy seed")
  tab.click("Undo")
  (chosen, from, carried) = each(("Pull", 230, "E4"), ("Fold", -230, "C4"))
  tab.click(chosen)
  hold(tab, from, 0)
  point(tab, 350, 0)
  interruption = Interruption.all[each(0..Interruption.all.size)]
  match interruption {
    :note => tab.press("w")
    :recipe => tab.press_in("Sour cherry", "enter")
    :fresh_sheet => tab.press_in("Fresh sheet", "enter")
    :link => tab.visit("/#n700.61")
    :redo => tab.press("ctrl+shift+z")
  }

  tab.pointer_up()
  if interruption != :redo {
    expect notes_at(tab, 350, 0) == []
    tab.click("Undo")
  }

  expect notes_at(tab, 350, 0) == [carried]
}

test "a finger drifts on dough that's folded far away, or into a narrow strip" {
  tab = open_tab(each("/#n700.60_f0.0.0.1000", "/#n700.60_f0.-100.0.100_f0.0.0.160_f0.160.0.70"))
  tab.click("Let a finger drift")
  wait(100ms)
  expect rings(tab).size == 1 and count(tab) != "0 layers"
}

fn pull_with_a_finger(tab: BrowserTab) {
  tab.finger_down(css("#hands"), 220.0, 0.0)
  tab.finger_move(css("#hands"), 380.0, 0.0)
}

test "a pull that the browser cancels is kept, as one step for Undo" {
  lifted = open_window(1280, 800)
  pull_with_a_finger(lifted)
  lifted.finger_up()
  wanted = batch_in(lifted)

  tab = open_window(1280, 800)
  pull_with_a_finger(tab)
  tab.cancel_touch()
  expect rings(tab).is_empty() and batch_in(tab) == wanted
  expect notes_at(tab, 400, 0) == ["E4"] and tab.has_text(css("#readout li"), "at 3.80 s")
  tab.click("Undo")
  expect batch_in(tab).dough == Sheet() and tab.is_disabled("Undo")
}

type Ending = lifted | canceled

test "however a touch ends, only a canceled fold is lost, whichever tool is chosen by then" {
  set_time_limit(120s)
  tab = open_window(390, 800)
  (chosen, ending) = (each("Pull", "Fold"), each(Ending.lifted, Ending.canceled))
  tab.click(chosen)
  tab.finger_down(css("#hands"), 220.0, 0.0, finger: 2)
  tab.finger_down(css("#hands"), -100.0, 0.0, finger: 1)
  tab.finger_move(css("#hands"), 0.0, 200.0, finger: 2)
  tab.press(each("1", "2", "3"))
  match ending {
    :lifted => for finger in [1, 2] { tab.finger_up(finger: finger) }
    :canceled => tab.cancel_touch()
  }

  is_kept = chosen == "Pull" or ending == :lifted
  expect rings(tab).is_empty() and notes_at(tab, 0, 200) == if is_kept { ["E4"] } else { [] }
  if is_kept { tab.click("Undo") }
  expect notes_at(tab, 220, 0) == ["E4"] and tab.is_disabled("Undo")
}

test "Escape drops a pull" {
  tab = open_tab("/")
  for key in ["space", "right", "right"] { tab.press_in("The dough", key) }
  expect not tab.is_disabled("Fresh sheet")
  tab.press("escape")
  expect tab.is_disabled("Fresh sheet") and tab.is_disabled("Undo") and rings(tab).is_empty()
}

test "a finger drifts at a steady pace, starts over at the far end, and is no step" {
  set_time_limit(120s)
  tab = open_window(1280, 800)
  tab.click("Let a finger drift")
  for (time, x) in [(9s, 38), (6500ms, 255), (1500ms, -221)] {
    wait(time)
    expect are_at(tab, [(x, 0)], within: 2, ring: ".touch")
  }

  expect tab.texts(css("#readout b")) == ["C4"] and tab.is_disabled("Undo")
}

test "Escape doesn't drop the mouse's pull, and under a still press Undo drops only that press" {
  tab = open_window(1280, 800)
  hold(tab, 0, 0)
  point(tab, 100, 0)
  tab.press("escape")
  tab.pointer_up()
  pulled = tab.address()
  expect pulled.ends_with("_p0.0" + ".20.0".repeat(5))

  hold(tab, 0, 0)
  tab.press("ctrl+z")
  expect tab.address() == pulled and rings(tab) == ["1"]
  point(tab, -60, 0)
  tab.pointer_up()
  expect tab.address() == pulled
  tab.press("ctrl+z")
  expect batch_in(tab).dough == Sheet() and tab.is_disabled("Undo")
}

test "Undo keeps 200 steps" {
  set_time_limit(600s)
  tab = open_tab("/#n700.60_l{sweep}")
  press_pace(tab, "I", times: 201)
  for _ in 0..200 {
    expect tab.is_enabled("Undo")
    tab.click("Undo")
  }

  expect tab.is_disabled("Undo") and paces(tab) == ["1/2 speed"]
}

test "a new phrase is a step, even if it's just like the last" {
  tab = open_tab("/")
  for _ in 0..2 {
    tab.press("a")
    wait(3s)
  }

  for notes in [1, 6] {
    tab.click("Undo")
    expect batch_in(tab).played.beats.size == notes
  }
}
