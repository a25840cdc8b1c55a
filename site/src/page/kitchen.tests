// Commands that come in the middle of a drag.
import test_tabs { open_tab }
import ./hands { count, drag, hold, notes_at, point }

with test_tabs

test "undoing in the middle of a drag takes back only that drag" {
  tab = open_tab("/")
  drag(tab, "Pull", (230, 0), (400, 0))
  hold(tab, -230, 0)
  point(tab, -400, 0)
  tab.press("ctrl+z")
  point(tab, -420, 0)
  tab.pointer_up()
  expect notes_at(tab, -400, 0) == [] and notes_at(tab, 400, 0) == ["E4"]
  tab.press("ctrl+z")
  expect count(tab) == "0 layers"
  tab.press("ctrl+shift+z")
  expect count(tab) == "1 layer"
}

test "a pull that a stray piano key interrupts comes back with Undo" {
  tab = open_tab("/")
  hold(tab, 230, 0)
  point(tab, 400, 0)
  tab.press("w")
  tab.pointer_up()
  tab.click("Undo")
  expect notes_at(tab, 400, 0) == ["E4"]
}

type Interruption = note | recipe | fresh_sheet | link | redo

test "whatever would replace the dough in the middle of a drag, that drag isn't lost" {
  set_time_limit(120s)
  tab = open_tab("/")
  tab.click("Poppy seed")
  tab.click("Undo")
  (chosen, from, carried) = each(("Pull", 230, "E4"), ("Fold", -230, "C4"))
  tab.click(chosen)
  hold(tab, from, 0)
  point(tab, 350, 0)
  interruption = Interruption.all[each(0..Interruption.all.size)]
  match interruption {
    :note => tab.press("w")
    :recipe => tab.press_in("Sour cherry", "enter")
    :fresh_sheet => tab.press_in("Fresh sheet", "enter")
    :link => tab.visit("/#n700.61")
    :redo => tab.press("ctrl+shift+z")
  }

  tab.pointer_up()
  if interruption != :redo {
    expect notes_at(tab, 350, 0) == []
    tab.click("Undo")
  }

  expect notes_at(tab, 350, 0) == [carried]
}
