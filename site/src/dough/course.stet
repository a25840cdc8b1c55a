// The way that a finger drifts across the dough by itself: along one row, from left to right.
import ./places { Millimeters, Spot, table_edge }
import ./sheet { Sheet }

pub data Course { y: Millimeters, left: Millimeters, right: Millimeters }

// The course along the row `y`, or if that has no dough, along a row near it that has.
pub fn Course.across(dough: Sheet, y: Millimeters) -> Course? {
  claim every x: Millimeters {
    if dough.covers(Spot { x, y }) {
      result is some(way) and way.y == y and way.left <= x <= way.right
    }
  }

  for away in 0..=720 by 60 {
    for row in [y - away, y + away] {
      if along(dough, Millimeters.of(row) else continue) is some(found) { return found }
    }
  }

  none
}

fn along(dough: Sheet, y: Millimeters) -> Course? {
  columns = List.filled_by(table_edge / 10 + 1, i => i * 20 - table_edge)
  left = try columns.first_where(x => dough.covers(Spot { x, y }))
  right = try columns.last_where(x => dough.covers(Spot { x, y }))
  Course { y, left, right }
}

// A millimeter on from `spot`, or back at the start. A tear is crossed like any dough, as a rest.
pub fn Course.after(self, spot: Spot?) -> Spot {
  Spot {
    x: if spot is some(last) and @left <= last.x < @right { last.x + 1 } else { @left },
    y: @y,
  }
}

test "a course spans the dough, and then starts over" {
  way = Course { y: 0, left: -260, right: 260 }
  expect Course.across(Sheet(), 0) == way
  expect way.after(none).x == -260 and way.after(Spot { x: 5, y: 0 }).x == 6
  expect way.after(Spot { x: 260, y: 0 }).x == -260
}

expect Course.across(Sheet(), 300)?.y == 120
