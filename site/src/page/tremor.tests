// A hand that holds still to listen isn't quite still.
import test_tabs { BrowserTab, css }
import ../dough/sheet { Sheet }
import ./hands { Hand, batch_in, count, drag, hold, notes_at, open_window, point, put_down }

with test_tabs

fn pull_along(tab: BrowserTab, columns: [Int]) {
  hold(tab, columns[0], 0)
  for x in columns[1..] { point(tab, x, 0) }
  tab.pointer_up()
}

test "wavering at the end of a pull leaves the dough as thin as it was pulled" {
  set_time_limit(120s)
  tab = open_window(1280, 800)
  pull_along(tab, [220, 380] + List.filled_by(20, i => 382 - i % 2 * 2))
  expect batch_in(tab).dough.moves.size <= 11
  expect notes_at(tab, 200, 0) == ["A4"] and count(tab) == "1 layer"
  expect ["0.65", "0.66", "0.67", "0.68"].any(it => tab.has_text(css("#readout li"), "{it} mm"))
}

test "a click that slips is only a touch, and leaves Redo alone" {
  tab = open_window(1280, 800)
  drag(tab, "Pull", (220, 0), (380, 0))
  pulled = batch_in(tab)
  tab.click("Undo")
  hold(tab, 0, 0)
  point(tab, 3, 4)
  expect tab.texts(css(".lit")) == ["L"] and tab.texts(css("#readout b")) == ["D5"]
  expect not tab.is_disabled("Redo")
  tab.pointer_up()
  expect batch_in(tab).dough == Sheet() and tab.is_disabled("Undo")
  tab.click("Redo")
  expect batch_in(tab) == pulled
}

test "a press that gets further pulls from where it began, and so does a turn back" {
  tab = open_window(1280, 800)
  (columns, ending) = each(
    (List.filled_by(7, x => x), "_p0.0.6.0"),
    (List.filled_by(3, i => [0, 15, 5][i]), "_p0.0.15.0.-10.0"),
  )
  pull_along(tab, columns)
  expect tab.address().ends_with(ending)
}

test "a hand that slips back doesn't close the tear that it has just made" {
  tab = open_window(1280, 800)
  (furthest, layers) = each((582, "0 layers"), (578, "1 layer"))
  pull_along(tab, [220, furthest, 578])
  point(tab, 410, 0)
  expect count(tab) == layers
}

// Presses at the table's middle, goes along that row through these columns, and lets go.
fn pull_with(tab: BrowserTab, hand: Hand, columns: [Int]) {
  put_down(tab, hand)
  match hand {
    :mouse => {
      for x in columns { point(tab, x, 0) }
      tab.pointer_up()
    }
    :finger => {
      for x in columns { tab.finger_move(css("#hands"), F64(x), 0.0) }
      tab.finger_up()
    }
    :keyboard => {
      var here = 0
      for x in columns {
        for _ in 0..(x - here).abs() {
          tab.press(if x < here { "shift+left" } else { "shift+right" })
        }

        here = x
      }

      tab.press("space")
    }
  }
}

test "the mouse, a finger and the keyboard all have their tremors ignored" {
  set_time_limit(120s)
  tab = open_window(390, 800)
  hand = Hand.all[each(0..Hand.all.size)]
  (columns, ending) = each(([5, -5, 2, 0, 1], "/"), ([9, 6, 9, 5, 3], "_p0.0.9.0.-6.0"))
  pull_with(tab, hand, columns)
  expect tab.address().ends_with(ending)
}
