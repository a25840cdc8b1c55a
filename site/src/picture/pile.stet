// The meshes of all of a sheet's layers.
import ../dough/sheet { Move }
import ./ply { Ply }
import ./survey { Survey }

const finest_edge = 20.0

// Past this many triangles the mesh is refined less and less, so that kneading can't stall a page.
const triangle_budget = 16_000.0

// Knots that are added by blending are slightly off, and kneading magnifies that. So the meshes are
// made afresh after this many moves, before it shows.
const moves_between_surveys = 200

// To follow this many moves takes about as long as the quickest survey.
const moves_worth_a_survey = 100

// A new survey catches up by this many moves in each stint.
const moves_per_stint = 4

// The plies after a sheet's first `made` moves, which come from a survey of its first `surveyed`.
type Meshes { plies: List<Ply>, surveyed: Int, made: Int }

// New meshes are made a stint at a time, while the old ones go on following the hand.
type Renewal = surveying(Survey) | catching_up(Meshes)

// A pile follows a sheet from one state to the next without starting over each time. It keeps its
// meshes as they were before the latest move, since a drag changes that move at every frame, and
// it keeps its surveys, by their counts of moves, for Undo to go back to.
pub type Pile {
  moves: List<Move> = [],
  settled: Meshes,
  surveys: Map<Int, List<Ply>> = Map(),
  renewal: Renewal? = none,
}

pub fn Pile.new() -> Pile { Pile { settled: Meshes([Ply.rolled_out()], 0) } }

// The plies that these moves make, from the table upward.
pub fn Pile.after(edit self, moves: [Move]) -> List<Ply> {
  // A fold that's under way comes and goes as the hand moves, which needn't set the pile back.
  if moves == @moves { return @settled.plies }

  @settle(moves[..max(moves.size - 1, 0)])
  var plies = copy @settled.plies
  if moves.last() is some(move) { make(edit plies, move) }
  plies
}

// Whether the meshes come from the latest survey that's due.
pub fn Pile.is_sharp(self) -> Bool { @settled.surveyed == latest_survey(@moves) }

// Does one stint of work on new meshes. Returns true if they've now replaced the old.
pub fn Pile.sharpen(edit self) -> Bool {
  require not @is_sharp()

  match @renewal.take() {
    none => @renewal = :surveying(Survey(@moves[..latest_survey(@moves)]))
    some(:surveying(started)) => {
      var work = started
      count = work.moves.size
      if work.advance() is some(plies) {
        @surveys[count] = plies
        @renewal = :catching_up(Meshes(plies, count))
      } else {
        @renewal = :surveying(work)
      }
    }
    some(:catching_up(behind)) => {
      var meshes = behind
      meshes.follow(@moves[..min(@moves.size, meshes.made + moves_per_stint)])
      if meshes.made == @moves.size {
        @settled = meshes
        return true
      }

      @renewal = :catching_up(meshes)
    }
  }

  false
}

fn Pile.settle(edit self, moves: [Move]) {
  shared = @moves.common_prefix(moves).size

  // A hand only adds a few moves at a time, so these are for a link, Undo and the like.
  leaps = latest_survey(moves) - shared > moves_worth_a_survey
  if leaps or shared < @moves.size {
    @surveys.retain((count, _) => count <= shared)

    // It's quicker to go back on the old meshes than to wait for a survey that's under way.
    can_go_on = not leaps and @renewal is some(:surveying(work)) and work.moves.size <= shared
    if not can_go_on { @renewal = none }
    start = if can_go_on { @settled.surveyed } else { latest_survey(moves) }
    if not @surveys.has(start) { @surveys[start] = survey.plies_after(moves[..start]) }
    @settled = Meshes(@surveys[start], start)
  }

  @settled.follow(moves)
  @moves = moves
}

fn latest_survey(moves: [Move]) -> Int { moves.size - moves.size % moves_between_surveys }

fn Meshes.new(take plies: List<Ply>, surveyed: Int) -> Meshes {
  Meshes { plies, surveyed, made: surveyed }
}

// Makes the rest of these moves.
fn Meshes.follow(edit self, moves: [Move]) {
  for move in moves[@made..] { make(edit @plies, move) }
  @made = moves.size
}

fn make(edit plies: List<Ply>, move: Move) {
  match move {
    :tug(pull) => {
      crowding = F64(plies.sum(it => it.triangles.size)) / triangle_budget
      for edit mesh in plies {
        mesh.follow(pull)
        mesh.refine(finest_edge * max(1.0, crowding * crowding))
      }
    }
    :fold(line) => {
      halves = plies.map(it => it.split(line))
      plies = halves.map(it => it.0) + halves.map(it => it.1).reversed()
      plies.retain(it => not it.triangles.is_empty())
    }
  }
}
