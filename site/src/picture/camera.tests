import random { Rng }
import ../dough/kneading { fold, pull }
import ../dough/places { Point, in_mm, table_edge }
import ../dough/sheet { Sheet }

// Where a grid of specks on the fresh sheet has got to. Those in torn dough are kept too.
fn specks(dough: Sheet) -> List<Point> {
  grid = List.filled_by(27 * 16, i => Spot { x: i % 27 * 20 - 260, y: i / 27 * 20 - 150 })
  var points = grid.filter(spot => Sheet().covers(spot)).map(spot => spot.point())
  for move in dough.moves {
    for edit point in points {
      match move {
        :tug(step) => point = step.carry(point)
        :fold(line) => if line.lifts(point) { point = line.mirror(point) }
      }
    }
  }

  points
}

fn expect_all_in_view(dough: Sheet) {
  frame = Frame.around(dough.moves)
  for point in specks(dough) {
    (x, y) = (in_mm(point.x.abs()), in_mm(point.y.abs()))
    is_in_view = x < frame.width / 2.0 and y < frame.height / 2.0
    expect is_in_view or max(x, y) > F64(table_edge) or dough.layers_at(point).is_empty()
  }
}

type Drag = pull | fold

// The drag begins on the dough, and goes in any direction.
fn drag_at_random(edit dough: Sheet, kind: Drag, edit chance: Rng) {
  points = specks(dough)
  held = points[chance.below(points.size)]
  from = Spot.nearest(in_mm(held.x), in_mm(held.y))
  to = from.moved(F64(chance.between(-400, 400)), F64(chance.between(-400, 400)))
  if kind == :fold and from != to and dough.folds() < sheet.most_folds {
    fold(edit dough, (from.x, from.y), (to.x, to.y))
  } else {
    pull(edit dough, (from.x, from.y), (to.x, to.y))
  }
}

test "after any pulls and folds, all the dough on the table is in view" (
  kinds: [Drag; 8],
  seed: u32,
) {
  set_time_limit(120s)
  var dough = Sheet(), chance = random.new(seed)
  for kind in kinds {
    drag_at_random(edit dough, kind, edit chance)
    expect_all_in_view(dough)
  }
}
