import random { Rng }
import ./kneading { at }

fn dragged(intent: Intent, path: [(Int, Int)]) -> Sheet {
  var hand = Grip(intent, Sheet(), Spot { x: path[0].0, y: path[0].1 })
  for (x, y) in path { hand.move_to(Spot { x, y }) }
  hand.outcome()
}

test "however a hand wanders, it keeps hold of the moment that it took" (path: [Spot; 5]) {
  var hand = Grip(:pull, Sheet(), Spot { x: 0, y: 0 }), held = Spot { x: 0, y: 0 }
  for spot in path {
    hand.move_to(spot)

    // The dough may stay behind after a step of up to 5 mm.
    if held.distance_to(spot) > 5.0 or hand.trail.end() == spot { held = spot }
    expect at(hand.outcome(), held.x, held.y) == at(Sheet(), 0, 0)
  }
}

test "a slow pull takes no more moves than a quick one" {
  expect dragged(:pull, List.filled_by(101, x => (x, 0))) == dragged(:pull, [(0, 0), (100, 0)])
}

test "a hand that turns back leaves the tug that it had made" {
  expect dragged(:pull, [(0, 0), (15, 0), (5, 0)]).moves.size == 2
}

test "a pull does nothing until it meets the dough" {
  expect dragged(:pull, [(400, 0), (320, 0), (500, 100)]) == Sheet()
  expect dragged(:pull, [(400, 0), (280, 0), (380, 0)]) == dragged(:pull, [(280, 0), (380, 0)])
  expect at(dragged(:pull, [(280, 0), (380, 0)]), 350, 0).size == 1
}

test "a fold goes by where the drag began and ended" {
  folded = dragged(:fold, [(290, 0), (100, 200), (-50, 0)])
  expect at(folded, 0, 0).map(layer => layer.along) == [270_000, 510_000]
}

test "a tap, a drag that's taken back and a crease that misses all fold nothing" {
  expect dragged(:fold, [(200, 0), (190, 5)]) == Sheet()
  expect dragged(:fold, [(200, 0), (0, 0), (200, 0)]) == Sheet()
  expect dragged(:fold, [(250, 0), (450, 0)]) == Sheet()
  expect dragged(:fold, [(450, 0), (250, 0)]) == Sheet()
}

test "a thousand wavers neither use up the sheet nor change its thickness" {
  wavers = List.filled_by(2000, i => (382 - i % 2 * 2, 0))
  dough = dragged(:pull, [(220, 0), (380, 0)] + wavers)
  expect dough.moves.size <= 11 and not dough.is_overworked()
  expect at(dough, 200, 0) is [layer] and 650_000 <= layer.thickness <= 680_000
}

// The spots that a pointer reports on its way along a straight line, `pace` millimeters apart.
fn stroke(from: Spot, to: Spot, pace: F64) -> List<Spot> {
  steps = (from.distance_to(to) / pace).ceil().to_int_clamped(1)
  List.filled_by(steps, i => {
    share = F64(i + 1) / F64(steps)
    from.moved(F64(to.x - from.x) * share, F64(to.y - from.y) * share)
  })
}

fn any_pace(edit chance: Rng) -> F64 { [0.4, 1.0, 2.5, 4.5, 9.0, 300.0][chance.below(6)] }

fn any_spot_around(middle: Spot, reach: Int, edit chance: Rng) -> Spot {
  middle.moved(F64(chance.between(-reach, reach)), F64(chance.between(-reach, reach)))
}

// A hand that has pulled the dough some way, at any pace and round a corner, and where it is.
fn pulling_hand(edit chance: Rng) -> (Grip, Spot) {
  var here = any_spot_around(Spot { x: 0, y: 0 }, 100, edit chance)
  var hand = Grip(:pull, Sheet(), here)
  for _ in 0..chance.between(1, 2) {
    goal = any_spot_around(here, [8, 60][chance.below(2)], edit chance)
    for spot in stroke(here, goal, any_pace(edit chance)) { hand.move_to(spot) }
    here = goal
  }

  (hand, here)
}

// It stays in a patch that's 5 mm across, and that has `here` in it. It both creeps and jumps.
fn tremor(here: Spot, edit chance: Rng) -> List<Spot> {
  var path: List<Spot> = [here]
  reach = [1, 5][chance.below(2)]
  for _ in 0..100 {
    spot = any_spot_around(path[path.size - 1], reach, edit chance)
    if path.all(it => it.distance_to(spot) <= 5.0) { path.push(spot) }
  }

  path
}

test "a press that stays within 5 mm of where it began moves nothing" (seed: Int) {
  var chance = random.new(seed)

  // Some of these begin on the cloth, and slip to where they could catch the dough.
  start = Spot { x: [0, 289, 291, 293][chance.below(4)], y: 0 }
  var hand = Grip(:pull, Sheet(), start)
  for _ in 0..40 {
    spot = any_spot_around(start, 5, edit chance)
    if start.distance_to(spot) <= 5.0 { hand.move_to(spot) }
    expect hand.outcome() == Sheet()
  }
}

test "any tremor costs three moves at most, and the dough stays within 5 mm of it" (seed: Int) {
  var chance = random.new(seed)
  var (hand, here) = pulling_hand(edit chance)
  before = hand.outcome().moves.size
  for spot in tremor(here, edit chance) {
    hand.move_to(spot)
    moves = hand.outcome().moves
    expect moves.size <= before + 3
    if moves.last() is some(:tug(last)) { expect last.to.distance_to(spot) <= 5.0 }
  }
}

// The least that each bit of dough has been, as a share of its first thickness. If that went up, a
// sheet that had been just thin enough to tear there would be whole again.
fn thinnest_shares(dough: Sheet) -> List<F64> {
  List.filled_by(81, i => {
    var point = Spot { x: i % 9 * 60 - 240, y: i / 9 * 60 - 240 }.point(), share = 1.0, least = 1.0
    for move in dough.moves {
      :tug(step) = move else continue
      point = step.carry(point)
      share *= F64(step.squeeze(point)) / F64(tug.whole)
      least = min(least, share)
    }

    least
  })
}

test "no tremor takes back any of the thinning that tears dough" (seed: Int) {
  var chance = random.new(seed)
  var (hand, here) = pulling_hand(edit chance)
  var lowest = thinnest_shares(hand.outcome())
  for spot in tremor(here, edit chance) {
    hand.move_to(spot)

    // A tremor may begin just as a straight pull goes on. That lengthens the last tug, which shifts
    // its thinning by about 1%.
    for i, share in thinnest_shares(hand.outcome()) {
      expect share <= 1.015 * lowest[i]
      lowest[i] = min(lowest[i], share)
    }
  }
}

test "a slip backward, or of over 1 mm sideways, leaves the dough just as it was" {
  pulled: List<(Int, Int)> = [(220, 0), (each(570..=590), 0)]
  for dx in -5..=0 {
    for dy in -5..=5 {
      if dx * dx + dy * dy > 25 or (dx, dy.abs()) == (0, 1) { continue }
      expect dragged(:pull, pulled + [(pulled[1].0 + dx, dy)]) == dragged(:pull, pulled)
    }
  }
}

// The tugs of a hand that's followed to the millimeter, as it would be if hands never trembled.
fn steady_tugs(start: Spot, path: [Spot]) -> List<Move> {
  var corners: List<Spot> = [start], hand = start
  for spot in path {
    last = corners[corners.size - 1]
    if last.distance_to(spot) < last.distance_to(hand) { corners.push(hand) }
    while corners[corners.size - 1].distance_to(spot) > 20.0 {
      corners.push(corners[corners.size - 1].toward(spot, 20.0))
    }

    hand = spot
  }

  if hand != corners[corners.size - 1] { corners.push(hand) }
  List.filled_by(corners.size - 1, i => Move.tug(Tug { from: corners[i], to: corners[i + 1] }))
}

test "a straight pull is followed exactly, at any pace, and so is a turn back" (seed: Int) {
  var chance = random.new(seed)
  start = Spot { x: 0, y: 0 }
  turn = any_spot_around(start, 100, edit chance)
  if start.distance_to(turn) <= 5.0 { return }
  var hand = Grip(:pull, Sheet(), start), path = stroke(start, turn, any_pace(edit chance))
  for i, spot in path {
    hand.move_to(spot)
    if start.distance_to(spot) > 5.0 {
      expect hand.outcome().moves == steady_tugs(start, path[..=i])
    }
  }

  // To follow a first step back that's small, and yet passes the last tug's start, would take back
  // that tug. A tremor could make that step, so there the tug has to stay.
  back = stroke(turn, turn.toward(start, F64(chance.between(7, 60))), any_pace(edit chance))
  first = back.first_where(it => it != turn) else panic("it goes back")
  if hand.pending is some(:tug(last))
      and turn.distance_to(first) <= 5.0
      and last.from.distance_to(first) >= last.from.distance_to(turn) {
    return
  }

  for spot in back { hand.move_to(spot) }
  expect hand.outcome().moves == steady_tugs(start, path + back)
}

test "a slow curve is followed exactly too" {
  radius = each(60.0, 150.0)
  path = List.filled_by(150, i => {
    angle = F64(2 * i) / radius
    Spot.nearest(radius * angle.sin(), radius * angle.cos() - radius)
  })

  expect dragged(:pull, path.map(it => (Int(it.x), Int(it.y)))).moves == steady_tugs(path[0], path)
}
