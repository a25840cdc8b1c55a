import random
import test_tabs { BrowserTab, css, open_tab, wait }
import ./hands { drag, frame_size, open_window }

with test_tabs

fn press_repeatedly(tab: BrowserTab, key: Str, times: Int) {
  for _ in 0..times { tab.press_in("The dough", key) }
}

// Where the keyboard's dot is drawn, in millimeters.
fn dot(tab: BrowserTab) -> (Int, Int) {
  place = ["cx", "cy"].filter_map(name => tab.attribute(css(".aim"), name)?.to_int())
  (place[0], place[1])
}

test "the keyboard can reach a note that's only 8 mm wide" {
  tab = open_tab("/#" + "n1500.60_".repeat(6) + "n250.76_" + "n1500.60_".repeat(4) + "n800.60")
  press_repeatedly(tab, "right", 2)
  press_repeatedly(tab, "shift+right", 5)
  expect tab.texts(css("#readout b")) == ["E5"]
}

test "the keyboard's finger stops at the edge of the view" {
  tab = open_tab("/")
  press_repeatedly(tab, "down", 25)
  expect dot(tab) == (0, 310)
}

fn walk(tab: BrowserTab, distance: Int, back: Str, forward: Str) {
  key = if distance < 0 { back } else { forward }
  press_repeatedly(tab, key, distance.abs() / 15)
  press_repeatedly(tab, "shift+{key}", distance.abs() % 15)
}

test "the keyboard can go to any spot in the view, and touches where its dot is still seen" {
  set_time_limit(120s)
  var chance = random.new(each(1, 2, 3, 4))
  tab = open_window(390, 800, address: "/#n700.60_f0.0.400.400")
  wait(1s)
  (x, y) = (chance.between(-600, 600), chance.between(-700, 700))
  walk(tab, x, "left", "right")
  walk(tab, y, "up", "down")
  expect dot(tab) == (x, y)

  // The view comes in, and may leave that spot outside it.
  tab.press("ctrl+z")
  wait(1s)
  (seen, (width, height)) = (dot(tab), frame_size(tab))
  expect F64(2 * seen.0.abs()) <= width and F64(2 * seen.1.abs()) <= height
  tab.press("space")
  expect tab.attribute(css(".touch"), "transform") == "translate({seen.0} {seen.1})"
}

test "the invitation to pull shows only with Pull, on a fresh sheet" {
  tab = open_window(1280, 800)
  invitation = "take hold here, and pull"
  expect tab.is_visible(invitation)
  tab.click("Fold")
  expect not tab.is_visible(invitation)
  tab.click("Pull")
  expect tab.is_visible(invitation)
  drag(tab, "Pull", (0, 0), (100, 0))
  expect not tab.is_visible(invitation)
  tab.click("Fresh sheet")
  expect tab.is_visible(invitation)
}
