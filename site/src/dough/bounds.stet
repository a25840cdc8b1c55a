// Convex shapes, given as the straight lines that bound them.
import ./places { Point }

// It faces along (`across`, `down`), and keeps out whatever is past its `limit`.
pub data Bound { across: Int, down: Int, limit: Int }

pub spec fn Bound.holds(self, point: Point) -> Bool {
  @across * point.x + @down * point.y <= @limit
}

pub spec fn surround(shape: [Bound], point: Point) -> Bool {
  every bound in shape { bound.holds(point) }
}

// How far a closed shape reaches along (`across`, `down`).
pub fn farthest(shape: [Bound], across: Int, down: Int) -> Int {
  claim every point: Point {
    if surround(shape, point) { across * point.x + down * point.y <= result }
  }

  way = Bound { across, down, limit: 0 }
  (first, second) = outermost_corner(shape, way)
  reach(shape[first], shape[second], way)
}

// Any two bounds that face either side of a way limit how far a shape reaches along it, and this
// finds the two that limit it most. The claims don't rely on its floats.
fn outermost_corner(shape: [Bound], way: Bound) -> (Int, Int) {
  var best: (Int, Int)? = none, least = 0.0
  turns = shape.map(bound => rough_turn(way, bound))
  for i, first in shape {
    if turns[i] > 0.0 { continue }
    for j, second in shape {
      if turns[j] < 0.0 { continue }
      spread = rough_turn(first, second)
      weighted = turns[j] * F64(first.limit) - turns[i] * F64(second.limit)
      if spread > 0.0 and (best is none or weighted < least * spread) {
        best = (i, j)
        least = weighted / spread
      }
    }
  }

  best else panic("the shape isn't closed")
}

// How far along a way the corner between two bounds is, plus 1 for rounding.
fn reach(first: Bound, second: Bound, way: Bound) -> Int {
  require turn(first, way) >= 0 and turn(way, second) >= 0 and turn(first, second) > 0
  claim every point: Point {
    if first.holds(point) and second.holds(point) {
      way.across * point.x + way.down * point.y <= result
    }
  } by {
    is_behind_the_corner(first, second, way, point)
  }

  weighted = i128(turn(way, second)) * first.limit + i128(turn(first, way)) * second.limit
  Int(weighted / turn(first, second)) + 1
}

// It's positive if `to` faces clockwise of `from`.
fn turn(from: Bound, to: Bound) -> Int { from.across * to.down - from.down * to.across }

// This is several times as fast in a browser, and exact for any bound that a sheet has.
fn rough_turn(from: Bound, to: Bound) -> F64 {
  F64(from.across) * F64(to.down) - F64(from.down) * F64(to.across)
}

proof fn is_behind_the_corner(first: Bound, second: Bound, way: Bound, point: Point) {
  spec before = first.across * way.down - first.down * way.across
  spec after = way.across * second.down - way.down * second.across
  spec spread = first.across * second.down - first.down * second.across

  require before >= 0 and after >= 0 and spread > 0
  require first.holds(point) and second.holds(point)

  claim way.across * point.x + way.down * point.y
    <= (after * first.limit + before * second.limit) / spread + 1

  prove after * (first.across * point.x + first.down * point.y) <= after * first.limit
  prove before * (second.across * point.x + second.down * point.y) <= before * second.limit
}

// The part of a shape that's behind one more bound, or none if that leaves nothing.
pub fn cut(shape: [Bound], knife: Bound) -> List<Bound>? {
  claim every point: Point {
    if surround(shape, point) and knife.holds(point) {
      result is some(part) and surround(part, point)
    }
  }

  if farthest(shape, -knife.across, -knife.down) < -knife.limit { none } else { shape + [knife] }
}

test "a shape reaches as far as its outermost corner, and a cut may leave none of it" {
  // Its corners are (0, 0), (40, 0) and (0, 30), and the last bound doesn't touch it.
  triangle = [(-1, 0, 0), (0, -1, 0), (3, 4, 120), (1, 0, 99)].map(
    ((across, down, limit)) => Bound { across, down, limit }
  )
  expect farthest(triangle, 1, 0) == 41 and farthest(triangle, -1, 2) == 61
  expect cut(triangle, Bound { across: 0, down: -1, limit: -15 }).map(tip => farthest(tip, 1, 0))
    == 21
  expect cut(triangle, Bound { across: 0, down: -1, limit: -35 }) is none
}
