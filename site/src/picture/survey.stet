// Makes new meshes for a worked sheet. It lays a grid over the dough, and follows each point back
// to the fresh sheet as a touch does, so every knot is right however many moves there have been.
import ../dough/crease { Crease }
import ../dough/outline
import ../dough/places { Point, microns_per_mm }
import ../dough/sheet { Move }
import ./ply { Knot, Ply, fresh_knot, lift_at }

const finest_spacing = 4 * microns_per_mm

// Dough that has spread wide gets a coarser grid, of about this many points.
const most_points = 30_000

// The grid goes this many points past the dough, to have somewhere to draw a shadow.
const border = 3

// A whole survey can take seconds, so it's made in stints of about this much effort, which take
// some 20 ms each.
const effort_per_stint = 5_000_000

// `stacks` has the knots for each point that's done so far, row by row. Then each level of those
// is joined up into one of the `plies`.
pub type Survey {
  pub readonly moves: List<Move>,
  corner: Point,
  spacing: Int,
  columns: Int,
  rows: Int,
  stacks: List<List<Knot>> = [],
  plies: List<Ply> = [],
}

pub fn Survey.new(moves: [Move]) -> Survey {
  (first, last) = outline.corners(moves)
  (width, height) = (last.x - first.x, last.y - first.y)
  spacing = F64(width * height / most_points).sqrt().to_int_clamped(finest_spacing)
  Survey {
    moves,
    corner: Point { x: first.x - border * spacing, y: first.y - border * spacing },
    spacing,
    columns: width / spacing + 2 * border + 2,
    rows: height / spacing + 2 * border + 2,
  }
}

// Does one stint. After the last, it returns the plies.
pub fn Survey.advance(edit self) -> List<Ply>? {
  (done, points) = (@stacks.size, @columns * @rows)
  if done < points {
    for i in done..min(points, done + effort_per_stint.ceil_div(effort_per_point(@moves))) {
      (column, row) = (i % @columns, i / @columns)
      place = Point { x: @corner.x + column * @spacing, y: @corner.y + row * @spacing }
      @stacks.push(knots_at(@moves, place))
    }
  } else if @plies.size < @stacks[0].size {
    level = @plies.size
    @plies.push(Ply.grid(@stacks.map(it => it[level]), @columns).trimmed())
  } else {
    return @plies.filter(it => not it.triangles.is_empty())
  }

  none
}

// The plies that these moves make, from the table upward, without a pause.
pub fn plies_after(moves: [Move]) -> List<Ply> {
  if moves.is_empty() { return [Ply.rolled_out()] }
  var work = Survey(moves)
  loop {
    if work.advance() is some(plies) { return plies }
  }
}

// Roughly what `knots_at` costs, where squeezing one knot is 1.
fn effort_per_point(moves: [Move]) -> Int {
  var effort = 50, knots = 1
  for move in moves {
    match move {
      :tug(_) => effort += 8 + knots
      :fold(_) => {
        effort *= 2
        knots *= 2
      }
    }
  }

  effort
}

// A knot for each ply, even one that's torn here or doesn't reach this far. It calls itself only at
// a fold, since a worker's stack has no room for a call for each tug.
fn knots_at(moves: [Move], place: Point) -> List<Knot> {
  var source = place, left = moves.size, squeezes = List<Int>()
  while left > 0 and moves[left - 1] is :tug(pull) {
    if pull.reaches(source) {
      squeezes.push(pull.squeeze(source))
      source = pull.source(source)
    }

    left -= 1
  }

  var knots = match moves[..left].last() {
    some(:fold(line)) => folded_knots_at(moves[..left - 1], line, source)
    else => [fresh_knot(source)]
  }

  for edit knot in knots {
    knot.place = place
    for squeeze in reverse squeezes { knot.squeeze(squeeze) }
  }

  knots
}

fn folded_knots_at(earlier: [Move], line: Crease, place: Point) -> List<Knot> {
  knots = knots_at(earlier, place) + knots_at(earlier, line.mirror(place)).reversed()
  knots.map(it => Knot { ..it, depth: min(it.depth, -lift_at(line, place)) })
}
