import ./places { Point, Spot }
import ./sheet { Sheet }

// Where a grid of specks on the fresh sheet has got to. Those in torn dough are kept too.
pub fn specks(dough: Sheet) -> List<Point> {
  grid = List.filled_by(27 * 16, i => Spot { x: i % 27 * 20 - 260, y: i / 27 * 20 - 150 })
  var points = grid.filter(spot => Sheet().covers(spot)).map(spot => spot.point())
  for move in dough.moves {
    for edit point in points {
      match move {
        :tug(step) => point = step.carry(point)
        :fold(line) => if line.lifts(point) { point = line.mirror(point) }
      }
    }
  }

  points
}
