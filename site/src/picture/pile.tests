import ../dough/kneading { fold, pull }
import ../dough/sheet { Sheet }

fn worked() -> Sheet {
  var dough = Sheet()
  pull(edit dough, (200, 0), (480, -60))
  fold(edit dough, (-220, 100), (100, -30))
  pull(edit dough, (0, 0), (-300, 150))
  pull(edit dough, (100, -100), (120, -330))
  dough
}

fn followed_or_surveyed(dough: Sheet, is_surveyed: Bool) -> List<Ply> {
  var meshes = Pile()
  if is_surveyed { survey.plies_after(dough.moves) } else { meshes.after(dough.moves) }
}

test "each knot is where the sheet has that moment, and is as thick" {
  dough = worked()
  plies = followed_or_surveyed(dough, each(false, true))
  expect plies.size == 2
  for knot in plies.flat_map(it => it.knots) {
    if knot.depth < 3.0 or knot.thinnest < 280_000 { continue }
    expect dough.layers_at(knot.place).any(
      layer => (F64(layer.along) / 1000.0 - 270.0).is_near(knot.home_x, 2.0)
        and (F64(layer.thickness) / F64(knot.thickness)).is_near(1.0, 0.1)
    )
  }
}

test "going back and forth gives the same meshes as starting over" {
  set_time_limit(120s)
  var dough = worked()
  for x in 0..160 { pull(edit dough, (x, 0), (x + 1, 0)) }
  moves = dough.moves
  var reused = Pile()
  for count in [moves.size, 202, 201, 200, 3, 0, moves.size] {
    var unused = Pile()
    expect reused.after(moves[..count]) == unused.after(moves[..count])
  }
}

test "a survey isn't used again for another sheet with as many moves" {
  set_time_limit(120s)
  var reused = Pile()
  for y in [0, 50] {
    var dough = Sheet(), unused = Pile()
    for x in 0..205 { pull(edit dough, (x, y), (x + 1, y)) }
    expect reused.after(dough.moves) == unused.after(dough.moves)
  }
}

test "the plies are stacked as the sheet's layers are" {
  var dough = Sheet()
  fold(edit dough, (200, 0), (-200, 0))
  fold(edit dough, (-220, 0), (-20, 0))
  var meshes = Pile()
  homes = meshes.after(dough.moves).filter_map(
    it => it.knots.first_where(knot => (knot.place.x, knot.place.y) == (-40_000, -2000))?.home_x
  )
  expect homes == [-40.0, 40.0, 200.0, -200.0]

  for level, mesh in survey.plies_after(dough.moves) {
    knot = mesh.knots.min_by(it => (it.place.x + 40_000).abs() + it.place.y.abs())
    expect knot is some(nearest) and nearest.home_x.is_near(homes[level], 2.0)
  }
}
