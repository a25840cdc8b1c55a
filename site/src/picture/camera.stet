import ../dough/outline
import ../dough/places { Spot, in_mm, table_edge }
import ../dough/sheet { Move }

// The millimeters of table that have to show. A window of another shape sees more on one axis.
pub data Frame { width: F64 = 800.0, height: F64 = 620.0 }

// There's this much bare cloth around the dough, so that a small screen never runs out of table.
const margin = 40.0

// The frame that takes in all the dough that these moves leave on the table.
pub fn Frame.around(moves: [Move]) -> Frame {
  var frame = Frame {}
  for corner in outline.around(moves) {
    frame.width = max(frame.width, span_to(corner.x))
    frame.height = max(frame.height, span_to(corner.y))
  }

  frame
}

fn span_to(microns: Int) -> F64 {
  2.0 * (min(in_mm(microns.abs()).round(), F64(table_edge)) + margin)
}

// One step of a glide to another frame.
pub fn Frame.nearer(self, goal: Frame) -> Frame {
  Frame { width: eased(@width, goal.width), height: eased(@height, goal.height) }
}

fn eased(from: F64, to: F64) -> F64 {
  if from.is_near(to, 2.0) { to } else { from + 0.2 * (to - from) }
}

// A view of the table that's this many pixels wide and high, with the table's middle in its middle.
pub data Camera { width: F64, height: F64, frame: Frame = Frame {} }

pub fn Camera.pixels_per_mm(self) -> F64 { min(@width / @frame.width, @height / @frame.height) }

pub fn Camera.spot_at(self, x: F64, y: F64) -> Spot {
  Spot.nearest((x - @width / 2.0) / @pixels_per_mm(), (y - @height / 2.0) / @pixels_per_mm())
}

pub fn Camera.pixel_of(self, x: F64, y: F64) -> (F64, F64) {
  (@width / 2.0 + x * @pixels_per_mm(), @height / 2.0 + y * @pixels_per_mm())
}

expect Camera { width: 400.0, height: 900.0 }.spot_at(0.0, 500.0) == Spot { x: -400, y: 100 }
expect Camera { width: 2000.0, height: 1240.0 }.pixel_of(10.0, -310.0) == (1020.0, 0.0)
