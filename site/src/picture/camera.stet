import ../dough/outline
import ../dough/places { Point, Spot, in_mm, microns_per_mm, table_edge }
import ../dough/sheet { Move, Sheet }
import ../loops/seats { Loop }

// The millimeters of table that have to show. A window of another shape sees more on one axis.
pub data Frame { width: F64 = 800.0, height: F64 = 620.0 }

// There's this much bare cloth around the dough, so that a small screen never runs out of table.
const margin = 40

// The frame that takes in all the dough that these moves leave on the table.
pub fn Frame.around(moves: [Move]) -> Frame {
  (least, reach) = (Frame {}, outline.extent(moves))
  Frame { width: max(least.width, span_to(reach.x)), height: max(least.height, span_to(reach.y)) }
}

fn span_to(microns: Int) -> F64 {
  claim every away in 0..=table_edge {
    if away * microns_per_mm <= microns { F64(2 * (away + 40)) <= result }
  }

  F64(2 * (((microns + microns_per_mm / 2) / microns_per_mm).clamp(0, table_edge) + margin))
}

// After any pulls and folds, each spot where a touch finds dough is in the frame, with 40 mm to
// spare.
pub proof fn all_the_dough_is_framed(dough: Sheet, spot: Spot) {
  claim if dough.covers(spot) and Frame.around(dough.moves) returns frame {
    F64(2 * (spot.x.abs() + 40)) <= frame.width and F64(2 * (spot.y.abs() + 40)) <= frame.height
  }

  sheet.lies_only_where_it_spread(dough, spot.point())
}

// This frame, grown to take in each loop's whole route. A loop's ring is drawn in pixels, so its
// margin is a share of the view: a tenth, on each side.
pub fn Frame.with_room_for(self, loops: [Loop]) -> Frame {
  claim if @width >= 0.0 and @height >= 0.0 {
    result.width >= @width
      and result.height >= @height
      and (every it in loops {
        every spot in it.route.spots {
          F64(5 * spot.x.abs() / 2) <= result.width and F64(5 * spot.y.abs() / 2) <= result.height
        }
      })
  }

  reach = farthest_of(loops)
  Frame { width: max(@width, F64(5 * reach.x / 2)), height: max(@height, F64(5 * reach.y / 2)) }
}

// How far from the table's middle any loop goes, on each axis.
fn farthest_of(loops: [Loop]) -> Spot {
  claim every it in loops { reaches_past(result, it.route.spots) }

  var reach = Spot { x: 0, y: 0 }
  for it in loops {
    for spot in it.route.spots {
      reach = Spot { x: max(reach.x, spot.x.abs()), y: max(reach.y, spot.y.abs()) }
    }
  }

  reach
}

spec fn reaches_past(reach: Spot, spots: [Spot]) -> Bool {
  every spot in spots { spot.x.abs() <= reach.x and spot.y.abs() <= reach.y }
}

// The point in the frame that's nearest to this one.
pub fn Frame.confine(self, point: Point) -> Point {
  Point.nearest(
    in_mm(point.x).clamp(-@width / 2.0, @width / 2.0),
    in_mm(point.y).clamp(-@height / 2.0, @height / 2.0),
  )
}

// One step of a glide to another frame.
pub fn Frame.nearer(self, goal: Frame) -> Frame {
  Frame { width: eased(@width, goal.width), height: eased(@height, goal.height) }
}

fn eased(from: F64, to: F64) -> F64 {
  if from.is_near(to, 2.0) { to } else { from + 0.2 * (to - from) }
}

// A view of the table that's this many pixels wide and high, with the table's middle in its middle.
pub data Camera { width: F64, height: F64, frame: Frame = Frame {} }

pub fn Camera.pixels_per_mm(self) -> F64 { min(@width / @frame.width, @height / @frame.height) }

pub fn Camera.point_at(self, x: F64, y: F64) -> Point {
  Point.nearest((x - @width / 2.0) / @pixels_per_mm(), (y - @height / 2.0) / @pixels_per_mm())
}

pub fn Camera.pixel_of(self, x: F64, y: F64) -> (F64, F64) {
  (@width / 2.0 + x * @pixels_per_mm(), @height / 2.0 + y * @pixels_per_mm())
}

expect Camera { width: 400.0, height: 900.0 }.point_at(0.0, 500.0)
  == Spot { x: -400, y: 100 }.point()

expect Camera { width: 2000.0, height: 1240.0 }.pixel_of(10.0, -310.0) == (1020.0, 0.0)
