import ../dough/places { Spot }
import ../dough/sheet { Move }

// The millimeters of table that have to show. A window of another shape sees more on one axis.
pub data Frame { width: F64 = 800.0, height: F64 = 620.0 }

const margin = 70.0

// The frame that takes in everywhere that dough was put down, so that a small screen never runs out
// of table, and can show a sheet that was pulled on a large one.
pub fn Frame.around(moves: [Move]) -> Frame {
  var frame = Frame {}
  for move in moves {
    hand = match move {
      :tug(pull) => pull.to
      :fold(line) => line.to
    }

    frame.width = max(frame.width, 2.0 * (F64(hand.x.abs()) + margin))
    frame.height = max(frame.height, 2.0 * (F64(hand.y.abs()) + margin))
  }

  frame
}

// One step of a glide to another frame.
pub fn Frame.nearer(self, goal: Frame) -> Frame {
  Frame { width: eased(@width, goal.width), height: eased(@height, goal.height) }
}

fn eased(from: F64, to: F64) -> F64 {
  if from.is_near(to, 2.0) { to } else { from + 0.2 * (to - from) }
}

// A view of the table that's this many pixels wide and high, with the table's middle in its middle.
pub data Camera { width: F64, height: F64, frame: Frame = Frame {} }

pub fn Camera.pixels_per_mm(self) -> F64 { min(@width / @frame.width, @height / @frame.height) }

pub fn Camera.spot_at(self, x: F64, y: F64) -> Spot {
  Spot.nearest((x - @width / 2.0) / @pixels_per_mm(), (y - @height / 2.0) / @pixels_per_mm())
}

pub fn Camera.pixel_of(self, x: F64, y: F64) -> (F64, F64) {
  (@width / 2.0 + x * @pixels_per_mm(), @height / 2.0 + y * @pixels_per_mm())
}

expect Camera { width: 400.0, height: 900.0 }.spot_at(0.0, 500.0) == Spot { x: -400, y: 100 }
expect Camera { width: 2000.0, height: 1240.0 }.pixel_of(10.0, -310.0) == (1020.0, 0.0)
