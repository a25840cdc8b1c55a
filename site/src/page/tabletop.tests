import test_tabs { BrowserTab, css, open_tab }

with test_tabs

fn press_repeatedly(tab: BrowserTab, key: Str, times: Int) {
  for _ in 0..times { tab.press_in("The dough", key) }
}

// Where the keyboard's dot is drawn, in millimeters.
fn dot(tab: BrowserTab) -> (Int, Int) {
  place = ["cx", "cy"].filter_map(name => tab.attribute(css(".aim"), name)?.to_int())
  (place[0], place[1])
}

test "the keyboard can reach a note that's only 8 mm wide" {
  tab = open_tab("/#" + "n1500.60_".repeat(6) + "n250.76_" + "n1500.60_".repeat(4) + "n800.60")
  press_repeatedly(tab, "right", 2)
  press_repeatedly(tab, "shift+right", 5)
  expect tab.texts(css("#readout b")) == ["E5"]
}

test "the keyboard's finger stops at the edge of the view" {
  tab = open_tab("/")
  press_repeatedly(tab, "down", 25)
  expect dot(tab) == (0, 310)
}
