// How far a sheet spreads. A sheet can only say what lies at one point, so this keeps a ring of
// straight fences around it, and follows them forward through its moves.
import ./crease { Crease }
import ./fresh
import ./places { Point, Spot }
import ./sheet { Move }
import ./tug { Tug }

// The fences face this many ways in each quarter of a turn.
const steps = 8

// Rounding moves a corner by a few microns at most, so a new fence stands this far back.
const clearance = 50

// It faces along (`across`, `down`), and no dough has an `outward` that's past its `limit`.
type Fence { across: Int, down: Int, limit: Int = 0 } where across.abs() + down.abs() == steps

// The corners of a convex shape that has all the dough inside it.
pub fn around(moves: [Move]) -> List<Point> {
  var fences = fence_in(oblong(Spot { x: fresh.length / 2, y: fresh.width / 2 }.point()))
  for move in moves {
    match move {
      :tug(pull) => for edit fence in fences { fence.limit += fence.give(pull) }
      :fold(line) => fences = fence_in(folded(corners(fences), line))
    }
  }

  corners(fences)
}

fn Fence.outward(self, point: Point) -> Int { @across * point.x + @down * point.y }

// How far a fence gives way to a tug. Any dough that ends up past it is at least `gap` from the
// hand on one axis, which limits the hand's grip on it.
fn Fence.give(self, pull: Tug) -> Int {
  push = @across * (pull.to.x - pull.from.x) + @down * (pull.to.y - pull.from.y)
  gap = max(0, @limit - @outward(pull.to.point())) / steps
  max(0, push) * tug.bell(gap) / tug.reach_mm + steps
}

fn fence_in(points: [Point]) -> List<Fence> {
  var fences = List<Fence>()
  for step in 0..steps {
    rest = steps - step
    for (across, down) in [(rest, step), (-step, rest), (-rest, -step), (step, -rest)] {
      fence = Fence { across, down }
      farthest = points.map(point => fence.outward(point)).max() else panic("there's no dough")
      fences.push(Fence { ..fence, limit: farthest + steps * clearance })
    }
  }

  fences
}

fn corners(fences: [Fence]) -> List<Point> {
  far = fences.sum(fence => fence.limit.abs())
  var shape = oblong(Point { x: far, y: far })
  for fence in fences {
    shape = cut(shape, point => fence.outward(point) - fence.limit)
  }

  shape
}

// The corners of the part that stays, and of the flap that lands on it.
fn folded(shape: [Point], line: Crease) -> List<Point> {
  flap = cut(shape, point => line.side(point))
  cut(shape, point => -line.side(point)) + flap.map(point => line.mirror(point))
}

// Cuts off the part of a convex shape that's past a straight line, where `excess` is positive.
fn cut(shape: [Point], excess: fn(Point) -> Int) -> List<Point> {
  var kept = List<Point>()
  for i, start in shape {
    end = shape[(i + 1) % shape.size]
    (before, after) = (excess(start), excess(end))
    if before <= 0 { kept.push(start) }
    if (before <= 0) == (after <= 0) { continue }
    share = F64(before) / F64(before - after)
    kept.push(Point { x: partway(start.x, end.x, share), y: partway(start.y, end.y, share) })
  }

  kept
}

fn partway(from: Int, to: Int, share: F64) -> Int {
  from + (F64(to - from) * share).round().to_int_clamped()
}

fn oblong(corner: Point) -> List<Point> {
  [(1, 1), (-1, 1), (-1, -1), (1, -1)].map(((x, y)) => Point { x: x * corner.x, y: y * corner.y })
}

// Dough that was inside a fence before a tug is still inside it, once the fence has given way.
pub proof fn no_tug_gets_past(fence: Fence, pull: Tug, point: Point) {
  require tug.is_within_a_kilometer(point)
  require fence.outward(pull.source(point)) <= fence.limit
  claim fence.outward(point) <= fence.limit + fence.give(pull)

  if fence.outward(point) > fence.limit {
    hand = pull.to.point()
    gap = max(0, fence.limit - fence.outward(hand)) / steps
    is_far_on_one_axis(fence.across, fence.down, point.x - hand.x, point.y - hand.y)
    tug.moves_far_dough_less(pull, point, gap, fence.across, fence.down)
  }
}

proof fn is_far_on_one_axis(across: Int, down: Int, x: Int, y: Int) {
  require across.abs() + down.abs() == steps
  claim across * x + down * y <= steps * max(x.abs(), y.abs())
}
