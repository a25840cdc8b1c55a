// The meshes of all of a sheet's layers.
import ../dough/sheet { Move }
import ./ply { Ply }
import ./survey

const finest_edge = 20.0

// Past this many triangles the mesh is refined less and less, so that kneading can't stall a page.
const triangle_budget = 16_000.0

// Knots that are added by blending are slightly off, and kneading magnifies that. So the meshes are
// made afresh after this many moves, before it shows.
const moves_between_surveys = 200

// A pile follows a sheet from one state to the next without starting over each time. It keeps its
// meshes as they were before the latest move, since a drag changes that move at every frame, and
// it keeps its surveys, by their counts of moves, for Undo to go back to.
pub type Pile { moves: List<Move> = [], settled: List<Ply>, surveys: Map<Int, List<Ply>> = Map() }

pub fn Pile.new() -> Pile { Pile { settled: [Ply.rolled_out()] } }

// The plies that these moves make, from the table upward.
pub fn Pile.after(edit self, moves: [Move]) -> List<Ply> {
  @settle(moves[..max(moves.size - 1, 0)])
  var plies = copy @settled
  if moves.last() is some(move) { make(edit plies, move) }
  plies
}

fn Pile.settle(edit self, moves: [Move]) {
  shared = @moves.common_prefix(moves).size
  start = moves.size - moves.size % moves_between_surveys
  if shared < @moves.size or @moves.size < start {
    @surveys.retain((count, _) => count <= shared)
    if not @surveys.has(start) { @surveys[start] = survey.plies_after(moves[..start]) }
    @moves = moves[..start]
    @settled = @surveys[start]
  }

  for move in moves[@moves.size..] {
    make(edit @settled, move)
    @moves.push(move)
  }
}

fn make(edit plies: List<Ply>, move: Move) {
  match move {
    :tug(pull) => {
      crowding = F64(plies.sum(it => it.triangles.size)) / triangle_budget
      for edit mesh in plies {
        mesh.follow(pull)
        mesh.refine(finest_edge * max(1.0, crowding * crowding))
      }
    }
    :fold(line) => {
      halves = plies.map(it => it.split(line))
      plies = halves.map(it => it.0) + halves.map(it => it.1).reversed()
      plies.retain(it => not it.triangles.is_empty())
    }
  }
}
