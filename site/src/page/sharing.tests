import random
import test_tabs { css, open_tab, wait }
import ../music/pitch
import ./hands {
  are_at, batch_in, count, drag, laps, leave_the_sweep, leave_two_drones, lit_keys, loop_counts,
  loop_places, notes_at, opacity_at, open_for_a_friend, open_window, paces, press_pace,
  stroke_a_loop,
}
import ./links { apple, sweep }

with test_tabs

test "the dough outlasts a reload, and a copied link gives it to a friend" {
  tab = open_tab("/")
  tab.click("Sour cherry")
  drag(tab, "Pull", (230, 0), (400, 0))
  drag(tab, "Fold", (-230, 0), (400, 0))
  tab.reload()
  expect notes_at(tab, 400, 0) == ["A4", "G4"]

  tab.click("Copy link")
  expect tab.is_visible("Copied a link to this dough.")
  friend = open_for_a_friend(tab)
  expect notes_at(friend, 400, 0) == ["A4", "G4"]
}

test "a damaged link says so, and leaves the usual dough" {
  tab = open_tab("/#n700.60_p0")
  expect tab.is_visible("That link's dough couldn't be read. It may have been cut short.")
  expect notes_at(tab, 220, 0) == ["E4"]
}

test "the longest link still opens, and its dough says that it's overworked" {
  set_time_limit(120s)
  tab = open_tab("/#n700.60_p1000.0" + ".1.0.-1.0".repeat(1000))
  expect tab.has_text(css("#hint"), "overworked")
  drag(tab, "Pull", (200, 0), (400, 0))
  expect notes_at(tab, 200, 0) == ["C4"] and notes_at(tab, 400, 0) == []
  expect opacity_at(tab, 200, 0) > 230
}

test "the dough outlasts a damaged link that's pasted over it, and then a reload" {
  tab = open_tab("/")
  drag(tab, "Pull", (230, 0), (400, 0))
  tab.visit("/#n700.60_p0")
  expect notes_at(tab, 400, 0) == ["E4"]
  tab.reload()
  expect notes_at(tab, 400, 0) == ["E4"]
}

test "wherever the address is taken, it ends up holding the dough that's on the table" {
  set_time_limit(120s)
  var chance = random.new(each(1, 2))
  tab = open_tab("/")
  tab.visit("/#n700.61")
  for turn in 0..12 {
    tab.visit(["/#", "/#n700.{62 + turn}", "/#n700.60_p{turn}", "/#top"][chance.below(4)])
    if chance.below(3) == 0 { tab.back() }
    kept = link.parse(tab.address().cut('#').1 else "")
    expect kept.map(it => pitch.name(it.played.beats[0].pitches[0])) == notes_at(tab, 0, 0)[0]
  }
}

test "a link's loops wait paused at their starts, and an old link leaves none until Undo" {
  set_time_limit(240s)
  tab = open_window(1280, 800)
  leave_two_drones(tab)
  stroke_a_loop(tab, -200, 200, 4s, 8)
  wait(1s)
  tab.click("Copy link")
  friend = open_for_a_friend(tab)
  tab.reload()
  wait(2s)
  starts = [(-220, 0), (120, 0), (-200, 0)]
  for opened in [tab, friend] {
    expect loop_places(opened) == starts and laps(opened) == ["resting", "resting", "4.0 s"]
    expect loop_counts(opened) == [] and lit_keys(opened) == []
  }

  friend.click("Play loops")
  wait(3050ms)
  expect loop_places(friend)[2] == (100, 0) and loop_counts(friend) == ["1", "1", "1"]
  expect lit_keys(friend) == ["C4", "A4"]

  friend.visit("/#{apple}")
  expect laps(friend) == [] and lit_keys(friend) == []
  friend.click("Undo")
  expect loop_places(friend) == starts and loop_counts(friend) == ["1", "1", "1"]
}

test "a link replaces even a loop that's just like its own, in the same step as its dough" {
  moving = "_l-100.0" + ".10.0".repeat(20)
  tab = open_window(1280, 800, address: "/#n700.60{moving}")
  tab.click("Play loops")
  wait(500ms)
  tab.visit("/#n700.62{moving}_l0.50")
  wait(500ms)
  expect loop_places(tab) == [(-100, 0), (0, 50)] and loop_counts(tab) == []

  tab.click("Play loops")
  wait(500ms)
  expect are_at(tab, [(-50, 0), (0, 50)], within: 2) and lit_keys(tab) == ["D4"]
  tab.click("Undo")
  expect loop_places(tab) == [(-100, 0)] and lit_keys(tab) == ["C4"]
}

test "a link with seven loops is refused, and mine play on" {
  tab = open_window(1280, 800)
  leave_two_drones(tab)
  tab.visit("/#n700.60" + "_l0.0".repeat(7))
  expect tab.is_visible("That link's dough couldn't be read. It may have been cut short.")
  expect loop_counts(tab) == ["1", "1"] and batch_in(tab).loops.all().size == 2
}

test "a slowed loop keeps its pace through a reload, and in a friend's window" {
  set_time_limit(240s)
  tab = open_window(1280, 800)
  leave_the_sweep(tab)
  wait(500ms)
  press_pace(tab, "I", times: 2)
  tab.click("Copy link")
  tab.reload()
  expect loop_places(tab) == [(-200, 0)] and laps(tab) == ["8.0 s"]

  friend = open_for_a_friend(tab)
  wait(1s)
  expect loop_places(friend) == [(-200, 0)] and paces(friend) == ["1/4 speed"]
  friend.click("Play loops")
  wait(2s)
  expect are_at(friend, [(-100, 0)])
}

test "a link that differs only in a pace still replaces the loop, at its start" {
  set_time_limit(120s)
  tab = open_window(1280, 800, address: "/#n700.60_s2.{sweep}")
  tab.click("Play loops")
  wait(1s)
  tab.visit("/#n700.60_s8.{sweep}")
  expect loop_places(tab) == [(-200, 0)] and laps(tab) == ["16.0 s"]
  tab.click("Play loops")
  wait(2s)
  expect are_at(tab, [(-150, 0)])
  tab.click("Undo")
  expect loop_places(tab) == [(-200, 0)] and laps(tab) == ["4.0 s"]
}

test "README.md's example runs as it's shown" {
  tab = open_tab("/#{apple}_p220.0{".20.0".repeat(10)}_f170.0.0.0_l0.0")
  expect count(tab) == "2 layers" and loop_places(tab) == [(0, 0)]
  expect tab.texts(css("#readout li"))
    == ["A4 at 2.90 s 0.69 mm airy", "D5 at 2.00 s 2.00 mm plain"]
  tab.click("Play loops")
  expect loop_counts(tab) == ["2"] and lit_keys(tab) == ["A4", "D5"]
}
