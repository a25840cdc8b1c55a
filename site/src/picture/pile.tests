import ../dough/kneading { fold, pull }
import ../dough/sheet { Sheet }

fn worked() -> Sheet {
  var dough = Sheet()
  pull(edit dough, (200, 0), (480, -60))
  fold(edit dough, (-220, 100), (100, -30))
  pull(edit dough, (0, 0), (-300, 150))
  pull(edit dough, (100, -100), (120, -330))
  dough
}

fn followed_or_surveyed(dough: Sheet, is_surveyed: Bool) -> List<Ply> {
  var meshes = Pile()
  if is_surveyed { survey.plies_after(dough.moves) } else { meshes.after(dough.moves) }
}

test "each knot is where the sheet has that moment, and is as thick" {
  dough = worked()
  plies = followed_or_surveyed(dough, each(false, true))
  expect plies.size == 2
  for knot in plies.flat_map(it => it.knots) {
    if knot.depth < 3.0 or knot.thinnest < 280_000 { continue }
    expect dough.layers_at(knot.place).any(
      layer => (F64(layer.along) / 1000.0 - 270.0).is_near(knot.home_x, 2.0)
        and (F64(layer.thickness) / F64(knot.thickness)).is_near(1.0, 0.1)
    )
  }
}

test "going back and forth gives the same meshes as starting over" {
  set_time_limit(120s)
  var dough = worked()
  for x in 0..160 { pull(edit dough, (x, 0), (x + 1, 0)) }
  moves = dough.moves
  var reused = Pile()
  for count in [moves.size, 202, 201, 200, 3, 0, moves.size] {
    var unused = Pile()
    expect reused.after(moves[..count]) == unused.after(moves[..count])
  }
}

test "a survey isn't used again for another sheet with as many moves" {
  set_time_limit(120s)
  var reused = Pile()
  for y in [0, 50] {
    var dough = Sheet(), unused = Pile()
    for x in 0..205 { pull(edit dough, (x, y), (x + 1, y)) }
    expect reused.after(dough.moves) == unused.after(dough.moves)
  }
}

test "the plies are stacked as the sheet's layers are" {
  var dough = Sheet()
  fold(edit dough, (200, 0), (-200, 0))
  fold(edit dough, (-220, 0), (-20, 0))
  var meshes = Pile()
  homes = meshes.after(dough.moves).filter_map(
    it => it.knots.first_where(knot => (knot.place.x, knot.place.y) == (-40_000, -2000))?.home_x
  )
  expect homes == [-40.0, 40.0, 200.0, -200.0]

  for level, mesh in survey.plies_after(dough.moves) {
    knot = mesh.knots.min_by(it => (it.place.x + 40_000).abs() + it.place.y.abs())
    expect knot is some(nearest) and nearest.home_x.is_near(homes[level], 2.0)
  }
}

// A sheet of 420 moves, of which the first 191 are the same whatever the row.
fn long_worked(row: Int) -> List<Move> {
  var dough = Sheet()
  fold(edit dough, (200, 0), (-200, 0))
  for x in 0..419 {
    y = if x < 190 { 0 } else { row }
    pull(edit dough, (x - 300, y), (x - 299, y))
  }

  dough.moves
}

fn expect_to_end_up_as_its_link(edit meshes: Pile, moves: [Move]) {
  while not meshes.is_sharp() { _ = meshes.sharpen() }
  var unused = Pile()
  expect meshes.after(moves) == unused.after(moves) and unused.is_sharp()
}

test "a pull past 200 moves goes on with the old meshes, until the new ones have caught up" {
  set_time_limit(120s)
  moves = long_worked(0)
  var meshes = Pile(), followed = List.filled(1, Ply.rolled_out()), count = 199
  _ = meshes.after(moves[..count])
  for move in moves[..count] { make(edit followed, move) }
  loop {
    make(edit followed, moves[count])
    count += 1
    expect meshes.after(moves[..count]) == followed
    if not meshes.is_sharp() and meshes.sharpen() { break }
  }

  expect count > 205 and meshes.is_sharp()
  expect_to_end_up_as_its_link(edit meshes, moves[..count])
}

type Stage = surveying | catching_up

test "whatever comes while new meshes are being made, they end up as a link's would" {
  set_time_limit(180s)
  moves = long_worked(0)
  var meshes = Pile()
  for count in [195, 230] { _ = meshes.after(moves[..count]) }
  stage = each(Stage.surveying, Stage.catching_up)
  for _ in 0..2 { _ = meshes.sharpen() }
  while stage == :catching_up and not meshes.surveys.has(200) { _ = meshes.sharpen() }
  expect not meshes.sharpen()

  // These are Undo to each side of the survey, a pull past the next, and other sheets' links.
  (row, first, last) =
    each((0, 210, 210), (0, 195, 205), (0, 390, 405), (40, 230, 230), (40, 410, 410))
  next = long_worked(row)
  for count in [first, last] { _ = meshes.after(next[..count]) }
  expect_to_end_up_as_its_link(edit meshes, next[..last])
}

test "a fold that comes and goes in mid-drag doesn't set the new meshes back" {
  set_time_limit(120s)
  var moves = long_worked(0)
  moves.truncate(200)
  var meshes = Pile()
  unfolded = meshes.after(moves)
  _ = meshes.after(moves + moves[..1])
  _ = meshes.sharpen()
  expect meshes.after(moves) == unfolded and meshes.renewal is not none
}
