import random
import ../dough/crease { Crease }
import ../dough/kneading { Drag, drag_at_random, fold, pull }
import ../dough/places { in_mm, table_edge }
import ../dough/sheet { Sheet }
import ../dough/flour { specks }

fn expect_all_in_view(dough: Sheet) {
  frame = Frame.around(dough.moves)
  for point in specks(dough) {
    (x, y) = (in_mm(point.x.abs()), in_mm(point.y.abs()))
    is_in_view = x < frame.width / 2.0 and y < frame.height / 2.0
    expect is_in_view or max(x, y) > F64(table_edge) or dough.layers_at(point).is_empty()
  }
}

test "after any pulls and folds, all the dough on the table is in view" (
  kinds: [Drag; 8],
  seed: u32,
) {
  set_time_limit(120s)
  var dough = Sheet(), chance = random.new(seed)
  for kind in kinds {
    drag_at_random(edit dough, kind, edit chance)
    expect_all_in_view(dough)
  }
}

test "the view doesn't step back for dough that stays near the middle" {
  var dough = Sheet()
  expect Frame.around(dough.moves) == Frame {}
  pull(edit dough, (-100, -30), (100, 30))
  fold(edit dough, (200, 0), (-200, 0))
  fold(edit dough, (-100, 100), (-100, -100))
  expect Frame.around(dough.moves) == Frame {}
}

test "the view steps back just as far as the dough goes, and comes in again" {
  var dough = Sheet()

  // The right end goes to -270, the first crease to -400, and that crease back to -240.
  fold(edit dough, (200, 0), (-200, 0))
  fold(edit dough, (-100, 0), (-300, 0))
  expect Frame.around(dough.moves) == Frame { width: 880.0 }
  fold(edit dough, (-400, 0), (-240, 0))
  expect Frame.around(dough.moves) == Frame {}

  // The hand stays in the dough, and the rim was under 50 mm ahead of it.
  dough = Sheet()
  pull(edit dough, (220, 0), (420, 0))
  expect 920.0 < Frame.around(dough.moves).width < 1020.0
}

test "a sheet that has had nearly all of its moves is still all in view" {
  set_time_limit(120s)
  var dough = Sheet(), chance = random.new(1), hand = (0, 0)
  while dough.moves.size < sheet.most_moves - 50 {
    next = (chance.between(-400, 400), chance.between(-300, 300))
    is_due_a_fold = dough.moves.size > 470 * (dough.folds() + 1)
    if is_due_a_fold { fold(edit dough, hand, next) } else { pull(edit dough, hand, next) }
    hand = next
  }

  expect dough.folds() == 4
  expect_all_in_view(dough)
}

test "a link's dough is in view, even if its creases miss the sheet or throw it off the table" (
  lines: [Crease; 4],
) {
  var dough = Sheet()
  for line in lines {
    expect dough.make(:fold(line))
    expect_all_in_view(dough)
  }
}

type Span = Int where 620 <= it <= 5 * table_edge / 2
type Pixels = Int where 100 <= it <= 8000

test "a glide arrives within a second, from any frame to any other" (
  from: [Span; 2],
  to: [Span; 2],
) {
  goal = Frame { width: F64(to[0]), height: F64(to[1]) }
  var frame = Frame { width: F64(from[0]), height: F64(from[1]) }
  for _ in 0..60 { frame = frame.nearer(goal) }
  expect frame == goal
}

test "each spot in the frame is in the window, and is touched where it's drawn" (
  spot: Spot,
  width: Pixels,
  height: Pixels,
) {
  frame = Frame {
    width: F64(2 * (spot.x.abs() + margin)),
    height: F64(2 * (spot.y.abs() + margin)),
  }

  lens = Camera { width: F64(width), height: F64(height), frame }
  (x, y) = lens.pixel_of(F64(spot.x), F64(spot.y))
  expect 0.0 < x < lens.width and 0.0 < y < lens.height
  expect lens.point_at(x, y) == spot.point()
}
