import random
import ./kneading { Drag, drag_at_random }

fn dough_in_row(dough: Sheet, y: Millimeters) -> List<Int> {
  List.filled_by(4001, i => i - 2000).filter(x => dough.covers(Spot { x, y }))
}

test "on any dough, a course keeps to its row if it can, and takes in all of its row's dough" (
  kinds: [Drag; 4],
  seed: u32,
  y: Millimeters,
) {
  set_time_limit(120s)
  var dough = Sheet(), chance = random.new(seed)
  for kind in kinds { drag_at_random(edit dough, kind, edit chance) }
  found = Course.across(dough, y) else panic("no dough was found")
  row = dough_in_row(dough, found.y)
  expect row.first() == found.left and row.last() == found.right
  expect found.y == y or dough_in_row(dough, y).is_empty()
}
