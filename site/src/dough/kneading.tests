// Short ways for tests to work a sheet and to touch it, in millimeters.
import random { Rng }
import ./crease { Crease }
import ./places { Spot, in_mm }
import ./sheet { Layer, Sheet }
import ./flour { specks }
import ./tug { Tug }

pub fn at(dough: Sheet, x: Int, y: Int) -> List<Layer> { dough.layers_at(Spot { x, y }.point()) }

pub fn pull(edit dough: Sheet, from: (Int, Int), to: (Int, Int)) {
  (dx, dy) = (to.0 - from.0, to.1 - from.1)
  steps = max(dx.abs(), dy.abs()) / 20 + 1
  path =
    List.filled_by(steps + 1, i => Spot { x: from.0 + dx * i / steps, y: from.1 + dy * i / steps })
  for i in 0..steps {
    expect dough.make(:tug(Tug { from: path[i], to: path[i + 1] }))
  }
}

pub fn fold(edit dough: Sheet, from: (Int, Int), to: (Int, Int)) {
  line = Crease { from: Spot { x: from.0, y: from.1 }, to: Spot { x: to.0, y: to.1 } }
  expect dough.make(:fold(line))
}

pub type Drag = pull | fold

// The drag begins on the dough, and goes in any direction.
pub fn drag_at_random(edit dough: Sheet, kind: Drag, edit chance: Rng) {
  points = specks(dough)
  held = points[chance.below(points.size)]
  from = Spot.nearest(in_mm(held.x), in_mm(held.y))
  to = from.moved(F64(chance.between(-400, 400)), F64(chance.between(-400, 400)))
  if kind == :fold and from != to and dough.folds() < sheet.most_folds {
    fold(edit dough, (from.x, from.y), (to.x, to.y))
  } else {
    pull(edit dough, (from.x, from.y), (to.x, to.y))
  }
}
