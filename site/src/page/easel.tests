import test_tabs { BrowserTab, css, wait }
import ../dough/places { Point }
import ./hands {
  batch_in, count, drag, framing, hold, laps, opacity_at, open_window, point, rest_a_loop, rings,
}
import ./links { apple }

with test_tabs

// Once the view has settled, the middle of Apple's first note can be seen and touched here.
fn expect_first_note(tab: BrowserTab, x: Int, y: Int) {
  expect opacity_at(tab, x, y) > 230
  hold(tab, x, y)
  expect count(tab) == "1 layer" and tab.texts(css("#readout li"))[0].starts_with("C4 at 0.37 s")
  tab.pointer_up()
}

test "the view follows a fold past the bottom, through Undo, Redo and a change of window" {
  set_time_limit(120s)
  tab = open_window(1280, 800)
  at_first = framing(tab)
  drag(tab, "Fold", (120, 40), (220, 130))
  expect_first_note(tab, 295, 464)
  tab.click("Undo")
  wait(1s)
  expect framing(tab) == at_first
  tab.click("Redo")
  expect_first_note(tab, 295, 464)
  tab.resize(800, 390)
  expect_first_note(tab, 295, 464)
}

test "a phone's view follows a fold past the side, and so does a link's" {
  set_time_limit(120s)
  tab = open_window(390, 800)
  drag(tab, "Fold", (150, 0), (250, 0))
  expect_first_note(tab, 620, 0)
  expect_first_note(open_window(390, 800, address: tab.address()), 620, 0)
}

test "the view goes as far as the table's edge, where dough can still be touched" {
  tab = open_window(1280, 800, address: "/#{apple}_f0.0.1780.0")
  expect_first_note(tab, 2000, 0)
  expect framing(tab).starts_with("-2040 ")
}

test "the view holds steady during a drag, even one that begins while it's moving" {
  set_time_limit(120s)
  tab = open_window(390, 800)
  drag(tab, "Fold", (150, 0), (250, 0))
  is_coming_in = each(false, true)
  if is_coming_in {
    wait(1s)
    tab.click("Undo")
  }

  tab.click(each("Pull", "Fold"))
  hold(tab, 240, 0)
  at_press = framing(tab)
  point(tab, 240, 290)
  wait(1s)
  expect framing(tab) == at_press
  tab.pointer_up()
  wait(1s)
  expect framing(tab) != at_press
}

test "bare cloth past the table's edge doesn't sound the dough that's at the edge" {
  tab = open_window(1280, 800, address: "/#n700.60_f0.0.1900.0_f1900.0.1900.1800")
  expect opacity_at(tab, 3000, 1800) == 0
  hold(tab, 3000, 1800)
  expect count(tab) == "0 layers"
}

test "on both sides of each of the table's edges, a touch counts just the layers beneath it" {
  set_time_limit(120s)
  (across, down) = each((1, 0), (0, 1), (-1, 0), (0, -1))
  tab = open_window(800, 1000, address: "/#n700.60_f0.0.{1760 * across}.{1865 * down}")
  dough = batch_in(tab).dough
  wait(1s)
  var counts = Set<Int>()
  for away in 1984..=2032 by 6 {
    hold(tab, away * across, away * down)
    layers = dough.layers_at(Point { x: 1000 * away * across, y: 1000 * away * down })
    expect rings(tab) == ["{layers.size}"]
    tab.pointer_up()
    counts.add(layers.size)
  }

  expect counts.size == 2
}

test "a still finger falls silent when the view takes the dough out from under it" {
  tab = open_window(1280, 800)
  tab.finger_down(css("#hands"), 0.0, 140.0, finger: 1)
  tab.finger_down(css("#hands"), -250.0, 0.0, finger: 2)
  tab.finger_move(css("#hands"), 0.0, 305.0, finger: 1)
  expect count(tab) == "1 layer"
  tab.finger_up(finger: 1)

  // The view steps back by a sixth, which leaves the second finger at about -294.
  wait(1s)
  expect framing(tab) == "-400 -365 800 730" and count(tab) == "0 layers"
}

// The pointer goes to a pixel of the table, whatever dough is there.
fn rest_at(tab: BrowserTab, column: F64) { tab.point_at(css("#table"), column, 200.0) }

test "after any glide, a pointer that kept still has the same dough as one that has just arrived" {
  set_time_limit(120s)
  tab = open_window(390, 800)
  drag(tab, "Fold", (150, 0), (250, 0))
  wait(1s)
  tab.click("Touch")
  (is_pressed, column) = (each(false, true), each(260.0, 340.0))
  rest_at(tab, column)
  if is_pressed { tab.pointer_down() }
  for key in ["ctrl+z", "ctrl+shift+z", "a"] {
    before = framing(tab)
    tab.press(key)
    wait(1s)
    expect framing(tab) != before
    kept = tab.texts(css("#readout"))
    rest_at(tab, column + 1.0)
    rest_at(tab, column)
    expect kept == tab.texts(css("#readout"))
  }
}

test "a resting mouse doesn't take the keyboard's place when the view glides" {
  tab = open_window(390, 800)
  drag(tab, "Fold", (150, 0), (250, 0))
  tab.press_in("The dough", "right")
  aimed_at = tab.texts(css("#readout"))
  wait(1s)
  expect tab.texts(css("#readout")) == aimed_at
}

test "the view takes in a loop's whole path, and comes in again once that's removed" {
  tab = open_window(1280, 800, address: "/#n700.60_l0.0.-800.0.800.400.0.-400" + ".0.0".repeat(7))
  wait(1s)
  expect framing(tab) == "-1000 -500 2000 1000"
  tab.click("Remove loop I")
  wait(1s)
  expect framing(tab) == "-400 -310 800 620"
}

test "the view holds steady under a still press with Loop, so that it leaves a resting one" {
  tab = open_window(390, 800)
  rest_a_loop(tab, 390, 0)
  hold(tab, -300, 0)
  wait(1s)
  tab.pointer_up()
  expect laps(tab) == ["resting", "resting"]
}
