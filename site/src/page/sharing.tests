import random
import test_tabs { css, open_tab }
import ../music/pitch
import ./hands { drag, notes_at, opacity_at }

with test_tabs

test "the dough outlasts a reload, and a copied link gives it to a friend" {
  tab = open_tab("/")
  tab.click("Sour cherry")
  drag(tab, "Pull", (230, 0), (400, 0))
  drag(tab, "Fold", (-230, 0), (400, 0))
  tab.reload()
  expect notes_at(tab, 400, 0) == ["A4", "G4"]

  tab.click("Copy link")
  expect tab.is_visible("Copied a link to this dough.")
  copied = tab.copied() else ""
  friend = open_tab("/#{copied.cut('#').1 else ""}", browser: "friend")
  expect notes_at(friend, 400, 0) == ["A4", "G4"]
}

test "a damaged link says so, and leaves the usual dough" {
  tab = open_tab("/#n700.60_p0")
  expect tab.is_visible("That link's dough couldn't be read. It may have been cut short.")
  expect notes_at(tab, 220, 0) == ["E4"]
}

test "the longest link still opens, and its dough says that it's overworked" {
  set_time_limit(120s)
  tab = open_tab("/#n700.60_p1000.0" + ".1.0.-1.0".repeat(1000))
  expect tab.has_text(css("#hint"), "overworked")
  drag(tab, "Pull", (200, 0), (400, 0))
  expect notes_at(tab, 200, 0) == ["C4"] and notes_at(tab, 400, 0) == []
  expect opacity_at(tab, 200, 0) > 230
}

test "the dough outlasts a damaged link that's pasted over it, and then a reload" {
  tab = open_tab("/")
  drag(tab, "Pull", (230, 0), (400, 0))
  tab.visit("/#n700.60_p0")
  expect notes_at(tab, 400, 0) == ["E4"]
  tab.reload()
  expect notes_at(tab, 400, 0) == ["E4"]
}

test "wherever the address is taken, it ends up holding the dough that's on the table" {
  set_time_limit(120s)
  var chance = random.new(each(1, 2))
  tab = open_tab("/")
  tab.visit("/#n700.61")
  for turn in 0..12 {
    tab.visit(["/#", "/#n700.{62 + turn}", "/#n700.60_p{turn}", "/#top"][chance.below(4)])
    if chance.below(3) == 0 { tab.back() }
    kept = link.parse(tab.address().cut('#').1 else "")
    expect kept.map(it => pitch.name(it.played.beats[0].pitches[0])) == notes_at(tab, 0, 0)[0]
  }
}
