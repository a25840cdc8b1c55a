// Makes new meshes for a worked sheet. It lays a grid over the dough, and follows each point back
// to the fresh sheet as a touch does, so every knot is right however many moves there have been.
import ../dough/crease { Crease }
import ../dough/outline
import ../dough/places { Point, microns_per_mm }
import ../dough/sheet { Move }
import ./ply { Knot, Ply, fresh_knot, lift_at }

const finest_spacing = 4 * microns_per_mm

// Dough that has spread wide gets a coarser grid, of about this many points.
const most_points = 30_000

// The grid goes this many points past the dough, to have somewhere to draw a shadow.
const border = 3

// The plies that these moves make, from the table upward.
pub fn plies_after(moves: [Move]) -> List<Ply> {
  if moves.is_empty() { return [Ply.rolled_out()] }
  (first, last) = outline.corners(moves)
  (width, height) = (last.x - first.x, last.y - first.y)
  spacing = F64(width * height / most_points).sqrt().to_int_clamped(finest_spacing)

  (columns, rows) = (width / spacing + 2 * border + 2, height / spacing + 2 * border + 2)
  stacks = List.filled_by(columns * rows, i => {
    (column, row) = (i % columns - border, i / columns - border)
    knots_at(moves, Point { x: first.x + column * spacing, y: first.y + row * spacing })
  })

  plies = List.filled_by(
    stacks[0].size,
    level => Ply.grid(stacks.map(it => it[level]), columns).trimmed(),
  )
  plies.filter(it => not it.triangles.is_empty())
}

// A knot for each ply, even one that's torn here or doesn't reach this far. It calls itself only at
// a fold, since a worker's stack has no room for a call for each tug.
fn knots_at(moves: [Move], place: Point) -> List<Knot> {
  var source = place, left = moves.size, squeezes = List<Int>()
  while left > 0 and moves[left - 1] is :tug(pull) {
    if pull.reaches(source) {
      squeezes.push(pull.squeeze(source))
      source = pull.source(source)
    }

    left -= 1
  }

  var knots = match moves[..left].last() {
    some(:fold(line)) => folded_knots_at(moves[..left - 1], line, source)
    else => [fresh_knot(source)]
  }

  for edit knot in knots {
    knot.place = place
    for squeeze in reverse squeezes { knot.squeeze(squeeze) }
  }

  knots
}

fn folded_knots_at(earlier: [Move], line: Crease, place: Point) -> List<Knot> {
  knots = knots_at(earlier, place) + knots_at(earlier, line.mirror(place)).reversed()
  knots.map(it => Knot { ..it, depth: min(it.depth, -lift_at(line, place)) })
}
