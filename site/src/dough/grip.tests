import ./kneading { at }

fn dragged(intent: Intent, path: [(Int, Int)]) -> Sheet {
  var hand = Grip(intent, Sheet(), Spot { x: path[0].0, y: path[0].1 })
  for (x, y) in path { hand.move_to(Spot { x, y }) }
  hand.outcome()
}

test "however a hand wanders, it keeps hold of the moment that it took" (path: [Spot; 5]) {
  var hand = Grip(:pull, Sheet(), Spot { x: 0, y: 0 })
  for spot in path {
    hand.move_to(spot)
    expect at(hand.outcome(), spot.x, spot.y) == at(Sheet(), 0, 0)
  }
}

test "a slow pull takes no more moves than a quick one" {
  expect dragged(:pull, List.filled_by(101, x => (x, 0))) == dragged(:pull, [(0, 0), (100, 0)])
}

test "a hand that turns back leaves the tug that it had made" {
  expect dragged(:pull, [(0, 0), (15, 0), (5, 0)]).moves.size == 2
}

test "a pull does nothing until it meets the dough" {
  expect dragged(:pull, [(400, 0), (320, 0), (500, 100)]) == Sheet()
  expect dragged(:pull, [(400, 0), (280, 0), (380, 0)]) == dragged(:pull, [(280, 0), (380, 0)])
  expect at(dragged(:pull, [(280, 0), (380, 0)]), 350, 0).size == 1
}

test "a fold goes by where the drag began and ended" {
  folded = dragged(:fold, [(290, 0), (100, 200), (-50, 0)])
  expect at(folded, 0, 0).map(layer => layer.along) == [270_000, 510_000]
}

test "a tap, a drag that's taken back and a crease that misses all fold nothing" {
  expect dragged(:fold, [(200, 0), (190, 5)]) == Sheet()
  expect dragged(:fold, [(200, 0), (0, 0), (200, 0)]) == Sheet()
  expect dragged(:fold, [(250, 0), (450, 0)]) == Sheet()
  expect dragged(:fold, [(450, 0), (250, 0)]) == Sheet()
}

test "a thousand wavers neither use up the sheet nor change its thickness" {
  wavers = List.filled_by(2000, i => (382 - i % 2 * 2, 0))
  dough = dragged(:pull, [(220, 0), (380, 0)] + wavers)
  expect dough.moves.size <= 11 and not dough.is_overworked()
  expect at(dough, 200, 0) is [layer] and 650_000 <= layer.thickness <= 680_000
}
