// Places on the table. The origin is its middle, x runs to the right and y runs down.

pub const microns_per_mm = 1000
pub const table_edge = 2000

pub type Millimeters = Int where -table_edge <= it <= table_edge

// Where a hand works the dough, in whole millimeters.
pub data Spot { x: Millimeters, y: Millimeters }

// Where a bit of dough is, in microns. Whole numbers keep the rules provable, and these are fine
// enough that the rounding in thousands of tugs doesn't show.
pub data Point { x: Int, y: Int }

pub fn Spot.nearest(x: F64, y: F64) -> Spot {
  Spot {
    x: x.round().to_int_clamped(-table_edge, table_edge),
    y: y.round().to_int_clamped(-table_edge, table_edge),
  }
}

pub fn Spot.point(self) -> Point { Point { x: @x * microns_per_mm, y: @y * microns_per_mm } }

// It's in whole millimeters, as a spot is, but may be past the table's edge.
pub fn Point.nearest(x: F64, y: F64) -> Point {
  Point {
    x: x.round().to_int_clamped() * microns_per_mm,
    y: y.round().to_int_clamped() * microns_per_mm,
  }
}

pub fn Point.nearest_spot(self) -> Spot { Spot.nearest(in_mm(@x), in_mm(@y)) }

pub fn Point.is_on_table(self) -> Bool { max(@x.abs(), @y.abs()) <= table_edge * microns_per_mm }

pub fn Spot.distance_to(self, other: Spot) -> F64 { F64(other.x - @x).hypot(F64(other.y - @y)) }

pub fn Spot.moved(self, dx: F64, dy: F64) -> Spot { Spot.nearest(F64(@x) + dx, F64(@y) + dy) }

pub fn Spot.toward(self, other: Spot, distance: F64) -> Spot {
  share = distance / @distance_to(other)
  @moved(F64(other.x - @x) * share, F64(other.y - @y) * share)
}

pub fn in_mm(microns: Int) -> F64 { F64(microns) / F64(microns_per_mm) }
