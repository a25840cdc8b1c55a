// The way that a finger drifts across the dough by itself: along one row, from left to right.
import ./outline
import ./places { Millimeters, Spot, microns_per_mm, table_edge }
import ./sheet { Move, Sheet }
import ./flour { specks }

pub data Course { y: Millimeters, left: Millimeters, right: Millimeters }

// The course along the row `y`, or if that has no dough, through the middle of the dough.
pub fn Course.across(dough: Sheet, y: Millimeters) -> Course? {
  claim every x: Millimeters {
    if dough.covers(Spot { x, y }) {
      result is some(way) and way.y == y and way.left <= x <= way.right
    }
  }

  along(dough, y) else through_the_middle(dough)
}

// A bare row can take thousands of touches to search, so the page runs this as Wasm, in a worker.
// It takes a sheet's moves, since a sheet itself can't be handed to Wasm.
export fn course_after(moves: List<Move>, y: Millimeters) -> Course? {
  claim every dough: Sheet {
    if dough.moves == moves { result == Course.across(dough, y) }
  }

  Course.across(Sheet.of(moves), y)
}

fn along(dough: Sheet, y: Millimeters) -> Course? {
  claim every x: Millimeters {
    if dough.covers(Spot { x, y }) {
      result is some(way) and way.y == y and way.left <= x <= way.right
    }
  } by {
    sheet.lies_only_where_it_spread(dough, Spot { x, y }.point())
  }

  (first, last) = outline.corners(dough.moves)
  var left = max(first.x / microns_per_mm, -table_edge)
  var right = min(last.x / microns_per_mm, table_edge)
  while left <= right and not dough.covers(Spot { x: left, y }) { left += 1 }
  while left < right and not dough.covers(Spot { x: right, y }) { right -= 1 }
  if left <= right { Course { y, left, right } } else { none }
}

fn through_the_middle(dough: Sheet) -> Course? {
  spots = specks(dough).filter(it => it.is_on_table()).map(it => it.nearest_spot())
  if spots.is_empty() { return none }
  middle = spots.sum(it => it.y) / spots.size
  whole = try spots.sorted_by(it => (it.y - middle).abs()).first_where(it => dough.covers(it))
  along(dough, whole.y)
}

// A millimeter on from `spot`, or back at the start. A tear is crossed like any dough, as a rest.
pub fn Course.after(self, spot: Spot?) -> Spot {
  Spot {
    x: if spot is some(last) and @left <= last.x < @right { last.x + 1 } else { @left },
    y: @y,
  }
}
