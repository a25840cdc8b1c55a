import ./places { Point, Spot, microns_per_mm }

// The fold that lays the dough at `from` on the dough at `to`. Its crease is the line halfway
// between them, and everything on `from`'s side of that is turned over.
pub data Crease { from: Spot, to: Spot } where from != to

pub fn Crease.lifts(self, point: Point) -> Bool { @side(point) < 0 }

// The point that's across the crease from this one.
pub fn Crease.mirror(self, point: Point) -> Point {
  (dx, dy) = @direction()
  span = dx * dx + dy * dy
  past = @side(point)
  Point { x: point.x - past * dx / span, y: point.y - past * dy / span }
}

pub fn Crease.direction(self) -> (Int, Int) { (@to.x - @from.x, @to.y - @from.y) }

// How far the point is on `to`'s side of the crease, times twice the length of `direction`.
pub fn Crease.side(self, point: Point) -> Int {
  (dx, dy) = @direction()
  (start, end) = (@from.point(), @to.point())
  (2 * point.x - start.x - end.x) * dx + (2 * point.y - start.y - end.y) * dy
}

// The moment that was picked up lands just where it was put down.
pub proof fn lands_on_its_target(crease: Crease) {
  claim crease.lifts(crease.from.point()) and not crease.lifts(crease.to.point())
  claim crease.mirror(crease.to.point()) == crease.from.point()

  (dx, dy) = crease.direction()
  span = dx * dx + dy * dy
  prove crease.side(crease.to.point()) == microns_per_mm * span
  cancels(microns_per_mm * dx, span)
  cancels(microns_per_mm * dy, span)
}

// A fold lifts just the dough that's nearer to where the drag began than to where it ended.
pub proof fn lifts_the_nearer_half(crease: Crease, point: Point) {
  spec lead =
    squared_distance(point, crease.from.point()) - squared_distance(point, crease.to.point())
  claim crease.side(point) * microns_per_mm == lead
  claim crease.lifts(point) == (lead < 0)
}

spec fn squared_distance(a: Point, b: Point) -> Int {
  (a.x - b.x) * (a.x - b.x) + (a.y - b.y) * (a.y - b.y)
}

// Every point's image is straight across the crease from it, and as far from the crease, to within
// two microns.
pub proof fn is_a_reflection(crease: Crease, point: Point) {
  claim if crease.mirror(point) returns image { crease.reflects(point, image) }

  (dx, dy) = crease.direction()
  steps_straight_across(dx, dy, dx * dx + dy * dy, crease.crosswise(point))
}

pub spec fn Crease.reflects(self, point: Point, image: Point) -> Bool {
  (@lengthwise(image) - @lengthwise(point)).abs() <= @rounding()
    and (@crosswise(image) + @crosswise(point)).abs() <= 2 * @rounding()
}

// How far a point is along the crease, times the length of the drag.
pub spec fn Crease.lengthwise(self, point: Point) -> Int {
  point.y * (@to.x - @from.x) - point.x * (@to.y - @from.y)
}

// How far a point is past the crease, times twice the length of the drag.
pub spec fn Crease.crosswise(self, point: Point) -> Int {
  (2 * point.x - (@from.x + @to.x) * microns_per_mm) * (@to.x - @from.x)
    + (2 * point.y - (@from.y + @to.y) * microns_per_mm) * (@to.y - @from.y)
}

// What a micron on each axis can come to, times the length of the drag.
pub spec fn Crease.rounding(self) -> Int { (@to.x - @from.x).abs() + (@to.y - @from.y).abs() }

proof fn steps_straight_across(dx: Int, dy: Int, span: Int, past: Int) {
  require span == dx * dx + dy * dy and span > 0

  spec x = past * dx / span
  spec y = past * dy / span
  claim (x * dy - y * dx).abs() <= dx.abs() + dy.abs()
  claim (x * dx + y * dy - past).abs() <= dx.abs() + dy.abs()

  (rest_x, rest_y) = (x * span - past * dx, y * span - past * dy)
  remainders_are_small(x * dy - y * dx, span, rest_x, dy, rest_y, -dx)
  remainders_are_small(x * dx + y * dy - past, span, rest_x, dx, rest_y, dy)
}

proof fn remainders_are_small(error: Int, span: Int, first: Int, a: Int, second: Int, b: Int) {
  require first.abs() < span and second.abs() < span
  require error * span == first * a + second * b
  claim error.abs() <= a.abs() + b.abs()
}

proof fn cancels(number: Int, factor: Int) {
  require factor > 0
  claim number * factor / factor == number
}
