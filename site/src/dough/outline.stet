// How far a sheet spreads. A sheet can only say what lies at one point, so this keeps a ring of
// straight fences around it, and follows them forward through its moves.
import ./bounds { Bound, cut, farthest, surround }
import ./crease { Crease }
import ./fresh
import ./places { Point, Spot }
import ./sheet { Move, spreads_to, step_back }
import ./tug { Tug }

part outline_lemmas

// The fences face this many ways in each quarter of a turn.
const steps = 8

// Rounding moves folded dough by a few microns at most, so a new fence stands this far back.
const clearance = 50

type Fence = Bound where it.across.abs() + it.down.abs() == steps

// How far from the table's middle there may be dough, on each axis.
pub fn extent(moves: [Move]) -> Point {
  claim every point: Point {
    if spreads_to(moves, point) { point.x.abs() <= result.x and point.y.abs() <= result.y }
  }

  (first, last) = corners(moves)
  Point { x: max(last.x, -first.x), y: max(last.y, -first.y) }
}

// The top left and the bottom right of an oblong that has all the dough in it.
pub fn corners(moves: [Move]) -> (Point, Point) {
  claim every point: Point {
    if spreads_to(moves, point) {
      result.0.x <= point.x <= result.1.x and result.0.y <= point.y <= result.1.y
    }
  }

  fences = around(moves)
  (
    Point { x: -farthest(fences, -1, 0), y: -farthest(fences, 0, -1) },
    Point { x: farthest(fences, 1, 0), y: farthest(fences, 0, 1) },
  )
}

fn around(moves: [Move]) -> List<Fence> {
  claim every point: Point {
    if spreads_to(moves, point) { surround(result, point) }
  }

  var fences = around_fresh_dough()
  for at, move in moves {
    invariant every point: Point {
      if spreads_to(moves[..at], point) { surround(fences, point) }
    }

    match move {
      :tug(pull) => give_way(edit fences, pull)
      :fold(line) => fences = folded(fences, line)
    }
  }

  fences
}

fn around_fresh_dough() -> List<Fence> {
  // These are half of the fresh sheet's length and width, in microns. They're written out, as they
  // are in `spreads_to`, so that a slip in fresh.stet can't change the claim too.
  claim every fence in result {
    fence.limit >= fence.across.abs() * 270_000 + fence.down.abs() * 160_000
  }

  claim every point: Point {
    if spreads_to([], point) { surround(result, point) }
  }

  corner = Spot { x: fresh.length / 2, y: fresh.width / 2 }.point()
  var fences = List<Fence>()
  for step in 0..steps {
    rest = steps - step
    for (across, down) in [(rest, step), (-step, rest), (-rest, -step), (step, -rest)] {
      limit = across.abs() * corner.x + down.abs() * corner.y + steps * clearance
      fences.push(Bound { across, down, limit })
    }
  }

  fences
}

// Whatever the `before` fences had inside them, the move leaves inside the `after` fences.
spec fn keep_in(before: [Bound], move: Move, after: [Bound], point: Point) -> Bool {
  was_inside = (step_back(move, 0, point) is some(source) and surround(before, source))
    or (step_back(move, 1, point) is some(source) and surround(before, source))
  if was_inside { surround(after, point) } else { true }
}

fn give_way(edit fences: List<Fence>, pull: Tug) {
  claim every point: Point { keep_in(old fences, :tug(pull), fences, point) } by {
    prove every i in 0..fences.size {
      if pull.source(point) returns source and (old fences)[i].holds(source) {
        fences[i].holds(point)
      }
    } by {
      no_tug_gets_past((old fences)[i], pull, point)
    }
  }

  for edit fence in fences { fence.limit += give(fence, pull) }
}

// How far a fence gives way to a tug. Any dough that ends up past it is at least `gap` from the
// hand on one axis, which limits the hand's grip on it.
fn give(fence: Fence, pull: Tug) -> Int {
  push = fence.across * (pull.to.x - pull.from.x) + fence.down * (pull.to.y - pull.from.y)
  if push <= 0 { return steps }
  hand = pull.to.point()
  gap = max(0, fence.limit - fence.across * hand.x - fence.down * hand.y) / steps
  push * tug.bell(gap) / tug.reach_mm + steps
}

// The fences around the part that stays, and the flap that lands on it.
fn folded(fences: [Fence], line: Crease) -> List<Fence> {
  claim every point: Point { keep_in(fences, :fold(line), result, point) } by {
    crease.is_a_reflection(line, point)
  }

  staying = cut(fences, staying_side(line))
  flap = cut(fences, lifted_side(line))
  fences.map(fence => refenced(fence, staying, flap, line))
}

fn staying_side(line: Crease) -> Bound {
  claim every point: Point { result.holds(point) == (line.crosswise(point) >= 0) }

  (dx, dy) = line.direction()
  Bound { across: -2 * dx, down: -2 * dy, limit: line.side(Point { x: 0, y: 0 }) }
}

// It takes in a sliver past the crease, where rounding may put the flap's edge.
fn lifted_side(line: Crease) -> Bound {
  claim every point: Point {
    result.holds(point) == (line.crosswise(point) <= 2 * line.rounding())
  }

  Bound { across, down, limit } = staying_side(line)
  Bound { across: -across, down: -down, limit: across.abs() + down.abs() - limit }
}

fn refenced(fence: Fence, staying: List<Bound>?, flap: List<Bound>?, line: Crease) -> Fence {
  claim every point: Point {
    if staying is some(part) and surround(part, point) { result.holds(point) }
  }

  claim every point: Point {
    if flap is some(part) and line.mirror(point) returns source and surround(part, source) {
      result.holds(point)
    }
  }

  var reaches = List<Int>()
  if staying is some(part) { reaches.push(farthest(part, fence.across, fence.down)) }
  if flap is some(part) { reaches.push(farthest_once_turned(part, line, fence)) }
  Bound { ..fence, limit: (reaches.max() else panic("there's no dough")) + steps * clearance }
}

// A flap lands as far toward a fence as it had reached toward that fence's mirror image.
fn farthest_once_turned(flap: [Bound], line: Crease, fence: Fence) -> Int {
  claim every point: Point {
    if line.mirror(point) returns source and surround(flap, source) {
      fence.across * point.x + fence.down * point.y <= result + steps * clearance
    }
  } by {
    if line.mirror(point) returns source {
      crease.is_a_reflection(line, point)
      lands_like_its_image(line, fence, point, source)
    }
  }

  (dx, dy) = line.direction()
  (span, lean) = (dx * dx + dy * dy, fence.across * dx + fence.down * dy)
  reached = farthest(flap, span * fence.across - 2 * lean * dx, span * fence.down - 2 * lean * dy)
  (reached - lean * line.side(Point { x: 0, y: 0 })) / span
}
