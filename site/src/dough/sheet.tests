import ./kneading { at, pull }

test "a fresh sheet is one layer, with time running from left to right" {
  dough = Sheet()
  expect at(dough, 0, 0) == [Layer { along: 270_000, thickness: 2_000_000 }]
  expect at(dough, -200, 90).map(layer => layer.along) == [70_000]
  expect at(dough, 275, 0).is_empty() and at(dough, 0, -165).is_empty()
}

test "a pull carries the held moment, slows the ones behind it and bunches the ones in front" {
  var dough = Sheet()
  pull(edit dough, (0, 0), (100, 0))
  expect at(dough, 100, 0) == [Layer { along: 270_000, thickness: 2_000_000 }]
  expect at(dough, -40, 0)[0].along - at(dough, -60, 0)[0].along < 11_000
  expect at(dough, -50, 0)[0].thickness < 1_100_000
  expect at(dough, 210, 0)[0].along - at(dough, 190, 0)[0].along > 30_000
  expect at(dough, 200, 0)[0].thickness > 3_000_000
}

test "dough that's pulled too far tears, and the tear's edge is right at the limit" {
  var dough = Sheet()
  pull(edit dough, (200, 0), (500, 0))
  expect every x in -200..500 { at(dough, x, 0).size == 1 }

  pull(edit dough, (500, 0), (700, 0))
  var edge = 0
  while not at(dough, edge + 1, 0).is_empty() { edge += 1 }
  expect edge < 600
  expect 250_000 <= at(dough, edge, 0)[0].thickness < 253_000
  expect at(dough, 700, 0).size == 1
}

test "pushing a tear back together doesn't mend it" {
  var dough = Sheet()
  pull(edit dough, (200, 0), (700, 0))
  pull(edit dough, (700, 0), (200, 0))
  expect any x in 0..200 { at(dough, x, 0).is_empty() }
}

type Place = Int where -400 <= it <= 400

test "after any lengthwise pulls, each row is still in order" (
  pulls: [(Place, Place, Place); 4],
  row: Place,
) {
  var dough = Sheet()
  for (from, to, y) in pulls { pull(edit dough, (from, y), (to, y)) }
  moments = List.filled_by(100, i => at(dough, i * 10 - 500, row / 3)).flatten()
  expect moments.is_sorted_by(layer => layer.along)
}

test "an overworked sheet takes no more moves" {
  var dough = Sheet()
  for i in 0..most_moves { pull(edit dough, (i % 2, 0), (1 - i % 2, 0)) }
  first = dough.moves[0]
  expect not dough.make(first)
  expect at(dough, 0, 0).size == 1
}
