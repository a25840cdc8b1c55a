// What's true of a sheet after any pulls and folds. None of this is built into the page.
//
// A `ply` names one layer of the whole sheet. It has a binary digit for each fold, from the latest
// back, which is 1 if that fold turned the layer over.
//
// The fresh sheet reaches 270_000 microns to each side of the table's middle, and 160_000 above and
// below it. Those are written out here, so that a slip in fresh.stet can't change the claims too.
part of sheet

// Where the bit of this ply that's at `point` was before the move.
pub spec fn step_back(move: Move, ply: Int, point: Point) -> Point? {
  match move {
    :tug(pull) => if pull.source(point) returns _ { pull.source(point) } else { none }
    :fold(line) if line.crosswise(point) < 0 => none
    :fold(_) if ply % 2 == 0 => point
    :fold(line) => if line.mirror(point) returns _ { line.mirror(point) } else { none }
  }
}

spec fn ply_before(move: Move, ply: Int) -> Int {
  if move is :fold(_) { ply / 2 } else { ply }
}

// Where that bit was on the fresh sheet.
spec fn home(moves: [Move], ply: Int, point: Point) -> Point? {
  latest = moves.last() else return point
  home(moves[..moves.size - 1], ply_before(latest, ply), try step_back(latest, ply, point))
}

// Each layer that a touch finds is in one of the plies, and has the moment of its place on the
// fresh sheet.
pub proof fn every_bit_keeps_its_moment(dough: Sheet, point: Point) {
  claim every layer in dough.layers_at(point) {
    has_its_own_moment(dough.moves, point, layer.along)
  }

  keeps_its_moment(dough.moves, point)
}

// Take any two bits of one ply, and follow them back to the fresh sheet. Neither ever passed the
// other.
pub proof fn no_bit_overtakes_another(moves: [Move], ply: Int, a: Point, b: Point) {
  claim were_always_in_order(moves, ply, a, b)

  latest = moves.last() else return
  match latest {
    :tug(pull) => tug.never_overtakes(pull, a, b)
    :fold(line) => {
      crease.is_a_reflection(line, a)
      crease.is_a_reflection(line, b)
    }
  }

  (some(from_a), some(from_b)) = (step_back(latest, ply, a), step_back(latest, ply, b)) else return
  no_bit_overtakes_another(moves[..moves.size - 1], ply_before(latest, ply), from_a, from_b)
}

spec fn were_always_in_order(moves: [Move], ply: Int, a: Point, b: Point) -> Bool {
  latest = moves.last() else return true
  (some(from_a), some(from_b)) =
    (step_back(latest, ply, a), step_back(latest, ply, b)) else return true
  kept_order = match latest {
    :tug(_) => tug.are_in_the_same_order(from_a, from_b, a, b)
    :fold(line) =>
      (from_a == a and from_b == b) or (line.reflects(a, from_a) and line.reflects(b, from_b))
  }

  kept_order
    and were_always_in_order(moves[..moves.size - 1], ply_before(latest, ply), from_a, from_b)
}

spec fn plies(moves: [Move]) -> Int {
  claim result >= 1

  latest = moves.last() else return 1
  plies(moves[..moves.size - 1]) * if latest is :fold(_) { 2 } else { 1 }
}

spec fn is_from(moves: [Move], ply: Int, point: Point, along: Int) -> Bool {
  home(moves, ply, point) is some(start) and along == start.x + 270_000
}

spec fn has_its_own_moment(moves: [Move], point: Point, along: Int) -> Bool {
  any ply in 0..plies(moves) { is_from(moves, ply, point, along) }
}

proof fn keeps_its_moment(moves: [Move], point: Point) {
  claim every layer in layers_after(moves, point) { has_its_own_moment(moves, point, layer.along) }

  latest = moves.last() else {
    prove is_from(moves, 0, point, point.x + 270_000)
    return
  }

  earlier = moves[..moves.size - 1]
  if step_back(latest, 0, point) is some(source) {
    keeps_its_moment(earlier, source)
    carries_over(moves, 0, source, point)
  }

  if step_back(latest, 1, point) is some(source) {
    keeps_its_moment(earlier, source)
    carries_over(moves, 1, source, point)
  }
}

proof fn carries_over(moves: [Move], digit: Int, source: Point, point: Point) {
  require moves.size > 0 and 0 <= digit <= 1

  spec latest = moves[moves.size - 1]
  spec earlier = moves[..moves.size - 1]

  require step_back(latest, digit, point) == source

  claim every along: Int {
    if has_its_own_moment(earlier, source, along) { has_its_own_moment(moves, point, along) }
  } by {
    prove every ply in 0..plies(earlier) {
      if is_from(earlier, ply, source, along) { has_its_own_moment(moves, point, along) }
    } by {
      prove is_from(moves, if latest is :fold(_) { 2 * ply + digit } else { ply }, point, along)
    }
  }
}

// Whether these moves bring any of the fresh sheet's oblong to a point, whole or torn.
pub spec fn spreads_to(moves: [Move], point: Point) -> Bool {
  latest = moves.last() else return point.x.abs() <= 270_000 and point.y.abs() <= 160_000
  earlier = moves[..moves.size - 1]
  (step_back(latest, 0, point) is some(source) and spreads_to(earlier, source))
    or (step_back(latest, 1, point) is some(source) and spreads_to(earlier, source))
}

// A touch finds no dough anywhere else.
pub proof fn lies_only_where_it_spread(dough: Sheet, point: Point) {
  claim if dough.layers_at(point) returns layers {
    layers.is_empty() or spreads_to(dough.moves, point)
  }

  came_from_the_oblong(dough.moves, point)
}

proof fn came_from_the_oblong(moves: [Move], point: Point) {
  claim layers_after(moves, point).is_empty() or spreads_to(moves, point)

  latest = moves.last() else return
  earlier = moves[..moves.size - 1]
  if step_back(latest, 0, point) is some(source) { came_from_the_oblong(earlier, source) }
  if step_back(latest, 1, point) is some(source) { came_from_the_oblong(earlier, source) }
}
