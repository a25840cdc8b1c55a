// Checks the sheet against a plain model, which moves tiny scraps of dough forward in floats. It
// knows nothing of squeezes: a scrap thins by as much as its area grows.
//
// Each move rounds to a micron, and hard kneading magnifies that to millimeters. So the model takes
// the path that the sheet gives for a bit of dough, and checks it a move at a time.
import random
import ./fresh
import ./kneading { Drag, drag_at_random, fold, pull }
import ./places { Point, Spot, in_mm }
import ./sheet { Move, Sheet }
import ./flour { specks }

// Lengths here are in millimeters.
type Place { x: F64, y: F64 }
type Scrap { home: Point, thickness: F64, thinnest: F64 }

const limit = 0.25

// All that would lie at a point if nothing ever tore, from the table upward.
fn scraps_at(moves: [Move], point: Point) -> List<Scrap> {
  here = place_of(point)
  latest = moves.last() else {
    if fresh.depth_inside(here.x, here.y) < 0.0 { return [] }
    thickness = F64(fresh.thickness(here.x, here.y)) / 1e6
    return [Scrap { home: point, thickness, thinnest: thickness }]
  }

  earlier = moves[..moves.size - 1]
  match latest {
    :tug(step) => {
      source = step.source(point)
      expect distance(pulled(place_of(source), step.from, step.to), here) < 0.002
      spread = growth(place_of(source), step.from, step.to)
      scraps_at(earlier, source).map(scrap => scrap.spread_by(spread))
    }
    :fold(line) => {
      // Dough that's right on the crease stays. Any other has a lead of at least 0.001.
      if lead(here, line.from, line.to) > 0.0005 { return [] }
      source = line.mirror(point)
      expect distance(reflected(place_of(source), line.from, line.to), here) < 0.002
      scraps_at(earlier, point) + scraps_at(earlier, source).reversed()
    }
  }
}

fn Scrap.spread_by(self, spread: F64) -> Scrap {
  Scrap {
    home: @home,
    thickness: @thickness / spread,
    thinnest: min(@thinnest, @thickness / spread),
  }
}

// What a tug multiplies a tiny triangle's area by.
fn growth(corner: Place, from: Spot, to: Spot) -> F64 {
  side = 0.001
  a = pulled(corner, from, to)
  b = pulled(Place { ..corner, x: corner.x + side }, from, to)
  c = pulled(Place { ..corner, y: corner.y + side }, from, to)
  area = (b.x - a.x) * (c.y - a.y) - (b.y - a.y) * (c.x - a.x)

  // It would be negative if one corner had overtaken another.
  expect area > 0.0
  area / (side * side)
}

// The hand's hold depends on where the dough ends up, so this guesses until that settles.
fn pulled(place: Place, from: Spot, to: Spot) -> Place {
  var guess = place
  for _ in 0..20 {
    guess = along_drag(place, from, to, hold(guess.x - F64(to.x)) * hold(guess.y - F64(to.y)))
  }

  guess
}

fn hold(offset: F64) -> F64 {
  away = min(offset.abs() / 240.0, 1.0)
  if away < 0.5 { 1.0 - 2.0 * away * away } else { 2.0 * (1.0 - away) * (1.0 - away) }
}

fn reflected(place: Place, from: Spot, to: Spot) -> Place {
  along_drag(place, from, to, lead(place, from, to) / from.distance_to(to).powi(2))
}

// It's positive for a place that's nearer to `from` than to `to`.
fn lead(place: Place, from: Spot, to: Spot) -> F64 {
  distance(place, place_of(to.point())).powi(2) - distance(place, place_of(from.point())).powi(2)
}

fn along_drag(place: Place, from: Spot, to: Spot, share: F64) -> Place {
  Place { x: place.x + share * F64(to.x - from.x), y: place.y + share * F64(to.y - from.y) }
}

fn place_of(point: Point) -> Place { Place { x: in_mm(point.x), y: in_mm(point.y) } }

fn distance(a: Place, b: Place) -> F64 { (a.x - b.x).hypot(a.y - b.y) }

// Returns how many scraps it found whole, and how many torn.
fn expect_like_the_model(dough: Sheet) -> (Int, Int) {
  var found = 0, torn = 0
  for point in specks(dough) {
    scraps = scraps_at(dough.moves, point)

    // Rounding decides the fate of a scrap that came within a micron of the limit.
    if scraps.any(scrap => scrap.thinnest.is_near(limit, 0.001)) { continue }
    whole = scraps.filter(scrap => scrap.thinnest > limit)
    layers = dough.layers_at(point)
    expect layers.map(layer => layer.along) == whole.map(scrap => scrap.home.x + 270_000)
    for i, layer in layers {
      expect (F64(layer.thickness) / 1e6 / whole[i].thickness).is_near(1.0, 0.004)
    }

    found += whole.size
    torn += scraps.size - whole.size
  }

  (found, torn)
}

test "after any pulls and folds, a touch finds just the scraps that were never under the limit" (
  kinds: [Drag; 6],
  seed: u32,
) {
  set_time_limit(120s)
  var dough = Sheet(), chance = random.new(seed)
  for kind in kinds { drag_at_random(edit dough, kind, edit chance) }
  (found, _) = expect_like_the_model(dough)
  expect found > 200
}

test "a sheet that's folded, torn, pushed back together and folded again is like the model" {
  var dough = Sheet()
  fold(edit dough, (200, -120), (90, -20))
  pull(edit dough, (150, 20), (900, 150))
  pull(edit dough, (900, 150), (150, 20))
  fold(edit dough, (-220, 100), (100, -30))
  (found, torn) = expect_like_the_model(dough)
  expect found > 500 and torn > 10
}
