import random
import ./kneading { Drag, drag_at_random }

fn dough_in_row(dough: Sheet, y: Millimeters) -> List<Int> {
  List.filled_by(4001, i => i - 2000).filter(x => dough.covers(Spot { x, y }))
}

test "on any dough, a course keeps to its row if it can, and takes in all of its row's dough" (
  kinds: [Drag; 4],
  seed: u32,
  y: Millimeters,
) {
  set_time_limit(120s)
  var dough = Sheet(), chance = random.new(seed)
  for kind in kinds { drag_at_random(edit dough, kind, edit chance) }
  found = Course.across(dough, y) else panic("no dough was found")
  row = dough_in_row(dough, found.y)
  expect row.first() == found.left and row.last() == found.right
  expect found.y == y or dough_in_row(dough, y).is_empty()
}

test "a course spans the dough, and then starts over" {
  way = Course { y: 0, left: -261, right: 264 }
  expect Course.across(Sheet(), 0) == way
  expect way.after(none).x == -261 and way.after(Spot { x: 5, y: 0 }).x == 6
  expect way.after(Spot { x: 264, y: 0 }).x == -261
}

expect Course.across(Sheet(), 300)?.y == 10
