// A sheet is the list of what has been done to it. To find what lies at a place on the table, that
// place is followed back through every move to the fresh sheet. So there's no mesh to tangle, and
// each point has a thickness of its own, and tears by itself.
import ./crease { Crease }
import ./fresh
import ./places { Point, Spot, in_mm, microns_per_mm }
import ./tug { Tug }

part many_moves

// Dough that gets thinner than this, a quarter of a millimeter, tears.
pub const tearing_limit = fresh.nanometers_per_mm / 4

// Bunching has no natural end, so the count stops at a meter.
pub const thickest = 1000 * fresh.nanometers_per_mm

// Every touch goes back through every move, and this many still fit well within a frame.
pub const most_moves = 2000

// Each fold can double the layers, and so the voices that a finger plays. This allows sixteen.
pub const most_folds = 4

// One layer of dough at a point. `along` says which moment it carries, as microns from the left end
// of the fresh sheet.
pub data Layer { along: Int, thickness: Int }

pub type Move = tug(Tug) | fold(Crease)

pub type Sheet { pub readonly moves: List<Move> }
  claim @moves.size <= most_moves and @moves.count(is_fold) <= most_folds

fn is_fold(move: Move) -> Bool { move is :fold(_) }

pub fn Sheet.new() -> Sheet { Sheet { moves: [] } }

// The sheet that these moves were taken from.
pub fn Sheet.of(take moves: List<Move>) -> Sheet {
  require moves.size <= most_moves and moves.count(is_fold) <= most_folds

  Sheet { moves }
}

pub fn Sheet.is_overworked(self) -> Bool { @moves.size == most_moves }

pub fn Sheet.folds(self) -> Int { @moves.count(is_fold) }

// Returns false if the sheet can't take the move.
pub fn Sheet.make(edit self, move: Move) -> Bool {
  claim result == (old @moves.size < most_moves and (move is :tug(_) or old @folds() < most_folds))
  claim @moves == if result { old @moves + [move] } else { old @moves }

  if @is_overworked() or (is_fold(move) and @folds() == most_folds) { return false }
  @moves.push(move)
  true
}

// The layers at a point, from the table upward.
pub fn Sheet.layers_at(self, point: Point) -> List<Layer> {
  claim every layer in result { layer.thickness >= tearing_limit }

  find_layers(@moves, point)
}

pub fn Sheet.covers(self, spot: Spot) -> Bool { not @layers_at(spot.point()).is_empty() }

// It calls itself only at a fold, since a worker's stack has no room for a call at each tug.
fn find_layers(moves: [Move], point: Point) -> List<Layer> {
  claim result == layers_after(moves, point)
  claim every layer in result { tearing_limit <= layer.thickness <= thickest }

  // Where each tug since the last fold left this bit of dough, from the latest back.
  var places = List<Point>(), here = point, first = moves.size
  while first > 0 and moves[first - 1] is :tug(pull) {
    invariant 0 <= first and first + places.size == moves.size
    invariant (places.first() else here) == point
    invariant every i in 0..places.size {
      moves[moves.size - 1 - i] is :tug(it)
        and it.source(places[i]) returns _
        and it.source(places[i]) == if i + 1 < places.size { places[i + 1] } else { here }
    }

    places.push(here)
    here = pull.source(here)
    first -= 1
  }

  var layers = find_folded_layers(moves[..first], here)
  for at in first..moves.size {
    invariant layers
      == layers_after(moves[..at], if at == first { here } else { places[moves.size - at] })

    if not layers.is_empty() and moves[at] is :tug(pull) {
      layers = survivors(layers, pull.squeeze(places[moves.size - 1 - at]))
    }
  }

  layers
}

// The same, for moves that don't end with a tug.
fn find_folded_layers(moves: [Move], point: Point) -> List<Layer> {
  require moves.last() is none | some(:fold(_))
  claim result == layers_after(moves, point)
  claim every layer in result { tearing_limit <= layer.thickness <= thickest }

  some(:fold(line)) = moves.last() else return fresh_layers(point)
  if line.lifts(point) { return [] }
  earlier = moves[..moves.size - 1]
  find_layers(earlier, point) + find_layers(earlier, line.mirror(point)).reversed()
}

// What those two find, a move at a time. A calculation that overflows finds nothing.
spec fn layers_after(moves: [Move], point: Point) -> [Layer] {
  latest = moves.last()
    else return if fresh_layers(point) returns _ { fresh_layers(point) } else { [] }
  earlier = moves[..moves.size - 1]
  source = step_back(latest, 0, point) else return []
  match latest {
    :tug(pull) => still_whole(layers_after(earlier, source), pull.squeeze(point))
    :fold(_) => {
      image = step_back(latest, 1, point) else return []
      layers_after(earlier, source) + layers_after(earlier, image).reversed()
    }
  }
}

fn fresh_layers(point: Point) -> List<Layer> {
  // The rim is inside this oblong anyway, but a proof can't follow its sines.
  corner = Spot { x: fresh.length / 2, y: fresh.width / 2 }.point()
  if point.x.abs() > corner.x or point.y.abs() > corner.y { return [] }

  (x, y) = (in_mm(point.x), in_mm(point.y))
  if fresh.depth_inside(x, y) < 0.0 { return [] }
  [Layer { along: point.x + fresh.length * microns_per_mm / 2, thickness: fresh.thickness(x, y) }]
}

fn survivors(layers: [Layer], squeeze: Int) -> List<Layer> {
  claim result == still_whole(layers, squeeze)

  var kept = List<Layer>()
  for layer in layers {
    thinned = layer.squeezed(squeeze)
    if thinned.thickness >= tearing_limit { kept.push(thinned) }
  }

  kept
}

fn Layer.squeezed(self, squeeze: Int) -> Layer {
  claim result.along == @along and result.thickness == squeezed(@thickness, squeeze)

  Layer { along: @along, thickness: squeezed(@thickness, squeeze) }
}

pub fn squeezed(thickness: Int, squeeze: Int) -> Int {
  // No dough is made, and rounding loses less than a nanometer of it, until it's a meter thick.
  claim if thickness >= 0 and squeeze >= 0 {
    result * tug.whole <= thickness * squeeze
      and (thickness * squeeze < (result + 1) * tug.whole or result == 1_000_000_000)
  }

  min(thickness * squeeze / tug.whole, thickest)
}

// The limit is written out, so that a slip in the code's constant can't change it too.
spec fn still_whole(layers: [Layer], squeeze: Int) -> [Layer] {
  layers.map(layer => layer.squeezed(squeeze)).filter(layer => layer.thickness >= 250_000)
}

// A fresh sheet is a single layer, whose moments run from left to right.
pub proof fn starts_in_order(a: Point, b: Point) {
  claim Sheet().layers_at(a).size <= 1
  claim every first in Sheet().layers_at(a) {
    every second in Sheet().layers_at(b) { (first.along < second.along) == (a.x < b.x) }
  }
}

// A tug brings each layer along with the moment that it had, unless that leaves it thinner than the
// limit. It brings nothing else.
pub proof fn tears_only_below_the_limit(before: Sheet, pull: Tug, after: Sheet, point: Point) {
  require after.moves == before.moves + [Move.tug(pull)]
  claim after.layers_at(point)
    == still_whole(before.layers_at(pull.source(point)), pull.squeeze(point))
}

// Nobody loses dough by bunching it, or by one tug at dough that's still twice the limit.
pub proof fn never_tears_by_surprise(thickness: Int, pull: Tug, point: Point) {
  require tearing_limit <= thickness <= thickest
  require pull.squeeze(point) >= tug.whole or thickness >= 2 * tearing_limit
  claim squeezed(thickness, pull.squeeze(point)) >= tearing_limit
}

// A fold leaves nothing where it lifted the dough. On the other side, every layer that was there
// stays, and every layer from across the crease lies upside down on top, as thick as it was.
pub proof fn folding_loses_nothing(before: Sheet, line: Crease, after: Sheet, point: Point) {
  require after.moves == before.moves + [Move.fold(line)]
  claim if line.lifts(point) {
    after.layers_at(point).is_empty()
  } else {
    after.layers_at(point)
      == before.layers_at(point) + before.layers_at(line.mirror(point)).reversed()
  }
}
