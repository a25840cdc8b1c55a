import ./kneading { at, fold, pull }

fn moments_at(dough: Sheet, x: Int, y: Int) -> List<Int> {
  at(dough, x, y).map(layer => layer.along / microns_per_mm)
}

test "a fresh sheet is one layer, with time running from left to right" {
  dough = Sheet()
  expect at(dough, 0, 0) == [Layer { along: 270_000, thickness: 2_000_000 }]
  expect at(dough, -200, 90).map(layer => layer.along) == [70_000]
  expect at(dough, 275, 0).is_empty() and at(dough, 0, -165).is_empty()
}

test "a pull carries the held moment, slows the ones behind it and bunches the ones in front" {
  var dough = Sheet()
  pull(edit dough, (0, 0), (100, 0))
  expect at(dough, 100, 0) == [Layer { along: 270_000, thickness: 2_000_000 }]
  expect at(dough, -40, 0)[0].along - at(dough, -60, 0)[0].along < 11_000
  expect at(dough, -50, 0)[0].thickness < 1_100_000
  expect at(dough, 210, 0)[0].along - at(dough, 190, 0)[0].along > 30_000
  expect at(dough, 200, 0)[0].thickness > 3_000_000
}

test "dough that's pulled too far tears, and the tear's edge is right at the limit" {
  var dough = Sheet()
  pull(edit dough, (200, 0), (500, 0))
  expect every x in -200..500 { at(dough, x, 0).size == 1 }

  pull(edit dough, (500, 0), (700, 0))
  var edge = 0
  while not at(dough, edge + 1, 0).is_empty() { edge += 1 }
  expect edge < 600
  expect 250_000 <= at(dough, edge, 0)[0].thickness < 253_000
  expect at(dough, 700, 0).size == 1
}

test "pushing a tear back together doesn't mend it" {
  var dough = Sheet()
  pull(edit dough, (200, 0), (700, 0))
  pull(edit dough, (700, 0), (200, 0))
  expect any x in 0..200 { at(dough, x, 0).is_empty() }
}

type Place = Int where -400 <= it <= 400

test "after any lengthwise pulls, each row is still in order" (
  pulls: [(Place, Place, Place); 4],
  row: Place,
) {
  var dough = Sheet()
  for (from, to, y) in pulls { pull(edit dough, (from, y), (to, y)) }
  moments = List.filled_by(100, i => at(dough, i * 10 - 500, row / 3)).flatten()
  expect moments.is_sorted_by(layer => layer.along)
}

test "an overworked sheet takes no more moves" {
  var dough = Sheet()
  for i in 0..most_moves { pull(edit dough, (i % 2, 0), (1 - i % 2, 0)) }
  first = dough.moves[0]
  expect not dough.make(first)
  expect at(dough, 0, 0).size == 1
}

test "a fold lays one moment on another, and leaves bare table behind" {
  var dough = Sheet()
  fold(edit dough, (250, 0), (-50, 0))
  expect moments_at(dough, -50, 0) == [220, 520]
  expect moments_at(dough, 90, 0) == [360, 380]
  expect moments_at(dough, -100, 0) == [170]
  expect moments_at(dough, 110, 0) == []
}

test "a corner can be folded on the slant" {
  var dough = Sheet()
  fold(edit dough, (200, -120), (100, -20))
  expect moments_at(dough, 100, -40) == [370, 450]
  expect moments_at(dough, 200, 120) == [470]
}

test "a second fold turns the lifted layers upside down" {
  var dough = Sheet()
  fold(edit dough, (200, 0), (-200, 0))
  fold(edit dough, (-220, 0), (-20, 0))
  expect moments_at(dough, -20, 0) == [250, 290, 490, 50]
}

test "a folded edge can be pulled out past its crease" {
  var dough = Sheet()
  fold(edit dough, (200, 0), (-200, 0))
  pull(edit dough, (-30, 0), (150, 0))
  expect moments_at(dough, 150, 0) == [240, 300]
}

test "a thin layer tears while the thick one that lies on it holds" {
  var dough = Sheet()
  pull(edit dough, (200, 0), (500, 0))
  fold(edit dough, (-200, 0), (280, 0))
  expect at(dough, 280, 0).size == 2
  pull(edit dough, (380, 0), (520, 0))
  expect moments_at(dough, 340, 0) is [60..=80]
}

test "four folds make sixteen layers, and a fifth is refused" {
  var dough = Sheet()
  fold(edit dough, (200, 0), (-200, 0))
  fold(edit dough, (0, 100), (0, -100))
  fold(edit dough, (-260, 0), (0, 0))
  fold(edit dough, (0, -150), (0, 0))
  expect at(dough, -70, -40).size == 16
  first = dough.moves[0]
  expect not dough.make(first)
}
