import ./places { Point, Spot, microns_per_mm }

// The fold that lays the dough at `from` on the dough at `to`. Its crease is the line halfway
// between them, and everything on `from`'s side of that is turned over.
pub data Crease { from: Spot, to: Spot } where from != to

pub fn Crease.lifts(self, point: Point) -> Bool { @side(point) < 0 }

// The point that's across the crease from this one.
pub fn Crease.mirror(self, point: Point) -> Point {
  (dx, dy) = @direction()
  span = dx * dx + dy * dy
  past = @side(point)
  Point { x: point.x - past * dx / span, y: point.y - past * dy / span }
}

fn Crease.direction(self) -> (Int, Int) { (@to.x - @from.x, @to.y - @from.y) }

// How far the point is on `to`'s side of the crease, times twice the length of `direction`.
pub fn Crease.side(self, point: Point) -> Int {
  (dx, dy) = @direction()
  (start, end) = (@from.point(), @to.point())
  (2 * point.x - start.x - end.x) * dx + (2 * point.y - start.y - end.y) * dy
}

// The moment that was picked up lands just where it was put down.
pub proof fn lands_on_its_target(crease: Crease) {
  claim crease.lifts(crease.from.point()) and not crease.lifts(crease.to.point())
  claim crease.mirror(crease.to.point()) == crease.from.point()

  (dx, dy) = crease.direction()
  span = dx * dx + dy * dy
  prove crease.side(crease.to.point()) == microns_per_mm * span
  cancels(microns_per_mm * dx, span)
  cancels(microns_per_mm * dy, span)
}

proof fn cancels(number: Int, factor: Int) {
  require factor > 0
  claim number * factor / factor == number
}
