// A pull is a run of short tugs. A tug carries the dough under the hand along with it, and the
// dough around that less and less, so the sheet thins behind the hand and bunches in front of it.
import ./places { Point, Spot, microns_per_mm }

pub const reach_mm = 240
const reach = reach_mm * microns_per_mm

// A tug is short compared with its reach, which is why no dough can overtake other dough.
pub const longest_tug = 24

// Grips and squeezes are fractions, in which this stands for 1.
pub const whole = reach

pub data Tug { from: Spot, to: Spot }
  where (to.x - from.x).abs() <= longest_tug and (to.y - from.y).abs() <= longest_tug

// Where the dough that's at `point` after this tug was before it.
pub fn Tug.source(self, point: Point) -> Point {
  held = @grip(point)
  Point { x: point.x - shift(@to.x - @from.x, held), y: point.y - shift(@to.y - @from.y, held) }
}

// Where this tug takes the dough that's at `point`. It undoes `source`, by Newton's method.
pub fn Tug.carry(self, point: Point) -> Point {
  var held = 0, guess = point
  for _ in 0..4 {
    error = @grip(guess) - held
    if error.abs() <= 1 { break }
    held += error * whole / @squeeze(guess)
    guess = Point {
      x: point.x + shift(@to.x - @from.x, held),
      y: point.y + shift(@to.y - @from.y, held),
    }
  }

  guess
}

// What this tug multiplies the thickness at `point` by. No dough is made or lost, so it's the area
// that the dough there used to cover, over the area that it covers now.
pub fn Tug.squeeze(self, point: Point) -> Int {
  claim result >= whole / 2

  hand = @to.point()
  (x, y) = (point.x - hand.x, point.y - hand.y)
  across = (@to.x - @from.x) * (bell_slope(x) * bell(y) / reach)
  down = (@to.y - @from.y) * (bell_slope(y) * bell(x) / reach)
  whole - (across + down) / reach_mm
}

pub fn Tug.reaches(self, point: Point) -> Bool {
  claim result or (@source(point) == point and @squeeze(point) == whole)

  (point.x - @to.point().x).abs() < reach and (point.y - @to.point().y).abs() < reach
}

// How much of the hand's movement the dough that ends up at `point` shares.
fn Tug.grip(self, point: Point) -> Int {
  hand = @to.point()
  times(bell(point.x - hand.x), bell(point.y - hand.y))
}

fn times(a: Int, b: Int) -> Int { a * b / whole }

// How many microns dough moves when a hand that has this grip on it moves `distance` millimeters.
fn shift(distance: Int, grip: Int) -> Int { distance * grip / reach_mm }

// A smooth hump made of parabolas, which is `whole` at 0 and nothing from `reach` on.
pub fn bell(offset: Int) -> Int {
  claim 0 <= result <= whole

  away = offset.abs()
  if away >= reach { return 0 }
  if away * 2 < reach { whole - parabola(away) } else { parabola(reach - away) }
}

fn parabola(x: Int) -> Int { 2 * x * x / reach }

fn bell_slope(offset: Int) -> Int {
  claim result.abs() <= 2 * reach

  away = offset.abs()
  if away >= reach { return 0 }
  steepness = 4 * min(away, reach - away)
  if offset < 0 { steepness } else { -steepness }
}

// Stretching never reorders the dough. Take any two points, and the axis on which they're further
// apart. They were in the same order along it before the tug, and at least half as far apart.
pub proof fn keeps_order(tug: Tug, a: Point, b: Point) {
  claim if b.x - a.x >= (b.y - a.y).abs() { tug.source(b).x - tug.source(a).x >= (b.x - a.x) / 2 }
  claim if b.y - a.y >= (b.x - a.x).abs() { tug.source(b).y - tug.source(a).y >= (b.y - a.y) / 2 }

  moves_neighbors_alike(tug, a, b)
}

// Two bits of dough can't pass each other on the line that joins them, whichever way it runs. So a
// tug turns that line by less than a right angle.
pub proof fn never_overtakes(tug: Tug, a: Point, b: Point) {
  claim if tug.source(a) returns from_a and tug.source(b) returns from_b {
    are_in_the_same_order(from_a, from_b, a, b)
  }

  moves_neighbors_alike(tug, a, b)
  if tug.source(a) returns from_a and tug.source(b) returns from_b {
    points_the_same_way(b.x - a.x, b.y - a.y, from_b.x - from_a.x, from_b.y - from_a.y)
  }
}

// Bits that are within three microns may be rounded to one place, but not past each other.
pub spec fn are_in_the_same_order(from_a: Point, from_b: Point, a: Point, b: Point) -> Bool {
  lead = (from_b.x - from_a.x) * (b.x - a.x) + (from_b.y - from_a.y) * (b.y - a.y)
  lead > 0 or (lead == 0 and (b.x - a.x).abs() + (b.y - a.y).abs() <= 3)
}

// The dough in the hand never slips out of it.
pub proof fn follows_the_hand(tug: Tug) { claim tug.source(tug.to.point()) == tug.from.point() }

// Dough that's out of reach is neither moved nor thinned.
pub proof fn leaves_far_dough_alone(tug: Tug, point: Point) {
  require (point.x - tug.to.point().x).abs() >= reach or (point.y - tug.to.point().y).abs() >= reach
  claim tug.source(point) == point and tug.squeeze(point) == whole
}

// Along any direction, dough that ends up `gap` from the hand shares at most `bell(gap)` of its
// push.
pub proof fn moves_far_dough_less(tug: Tug, point: Point, gap: Int, across: Int, down: Int) {
  spec hand = tug.to.point()
  spec push = across * (tug.to.x - tug.from.x) + down * (tug.to.y - tug.from.y)

  require tug.can_measure(point)
  require 0 <= gap <= max((point.x - hand.x).abs(), (point.y - hand.y).abs())

  claim across * (point.x - tug.source(point).x) + down * (point.y - tug.source(point).y)
    <= max(0, push) * bell(gap) / reach_mm + across.abs() + down.abs()

  bell_falls(gap, point.x - hand.x)
  bell_falls(gap, point.y - hand.y)
  prove 0 <= tug.grip(point) <= bell(gap)
  shift_is_close(across, tug.to.x - tug.from.x, tug.grip(point))
  shift_is_close(down, tug.to.y - tug.from.y, tug.grip(point))
}

proof fn moves_neighbors_alike(tug: Tug, a: Point, b: Point) {
  spec slip = (2 * (b.x - a.x).abs() + 2 * (b.y - a.y).abs() + 9) / 10
  claim if tug.source(a) returns from_a and tug.source(b) returns from_b {
    (from_b.x - from_a.x - (b.x - a.x)).abs() <= slip
      and (from_b.y - from_a.y - (b.y - a.y)).abs() <= slip
  }

  if not (tug.can_measure(a) and tug.can_measure(b)) { return }
  hand = tug.to.point()
  bell_is_gentle(a.x - hand.x, b.x - hand.x)
  bell_is_gentle(a.y - hand.y, b.y - hand.y)
  times_is_gentle(bell(a.x - hand.x), bell(b.x - hand.x), bell(a.y - hand.y))
  times_is_gentle(bell(a.y - hand.y), bell(b.y - hand.y), bell(b.x - hand.x))
  shift_is_gentle(tug.to.x - tug.from.x, tug.grip(a), tug.grip(b))
  shift_is_gentle(tug.to.y - tug.from.y, tug.grip(a), tug.grip(b))
}

proof fn points_the_same_way(x: Int, y: Int, old_x: Int, old_y: Int) {
  spec apart = x.abs() + y.abs()
  spec slip = (2 * apart + 9) / 10

  require (old_x - x).abs() <= slip and (old_y - y).abs() <= slip

  claim old_x * x + old_y * y >= if apart > 3 { 1 } else { 0 }

  // Slipping takes a little from each axis's square, and the two squares outweigh that.
  prove old_x * x >= x * x - slip * x.abs() and old_y * y >= y * y - slip * y.abs()
  prove 2 * (x * x + y * y) >= apart * apart
}

proof fn bell_falls(near: Int, far: Int) {
  claim if near.abs() <= far.abs() { bell(far) <= bell(near) }
}

proof fn shift_is_close(weight: Int, distance: Int, grip: Int) {
  claim reach_mm * weight * shift(distance, grip)
    <= weight * distance * grip + reach_mm * weight.abs()
}

proof fn bell_is_gentle(a: Int, b: Int) {
  claim (bell(a) - bell(b)).abs() <= 2 * (a - b).abs()

  half = reach / 2
  parabola_is_gentle(min(a.abs(), half), min(b.abs(), half))
  parabola_is_gentle((reach - a.abs()).clamp(0, half), (reach - b.abs()).clamp(0, half))
}

proof fn parabola_is_gentle(a: Int, b: Int) {
  require 0 <= a <= reach / 2 and 0 <= b <= reach / 2
  claim (parabola(a) - parabola(b)).abs() <= 2 * (a - b).abs()
}

proof fn times_is_gentle(a: Int, b: Int, factor: Int) {
  require 0 <= a <= whole and 0 <= b <= whole and 0 <= factor <= whole
  claim (times(a, factor) - times(b, factor)).abs() <= (a - b).abs()
}

proof fn shift_is_gentle(distance: Int, a: Int, b: Int) {
  require distance.abs() <= longest_tug and 0 <= a <= whole and 0 <= b <= whole
  claim (shift(distance, a) - shift(distance, b)).abs() <= ((a - b).abs() + 9) / 10
}

// Only a point that's billions of kilometers away overflows, which panics.
pub spec fn Tug.can_measure(self, point: Point) -> Bool {
  Int.min_value() <= point.x - @to.x * microns_per_mm <= Int.max_value()
    and Int.min_value() <= point.y - @to.y * microns_per_mm <= Int.max_value()
}
