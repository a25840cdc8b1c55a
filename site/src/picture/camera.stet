import ../dough/places { Spot }

// This many millimeters of the table always show. A window of another shape sees more on one axis.
pub const view_width = 800.0
pub const view_height = 620.0

// A view of the table that's this many pixels wide and high, with the table's middle in its middle.
pub data Camera { width: F64, height: F64 }

pub fn Camera.pixels_per_mm(self) -> F64 { min(@width / view_width, @height / view_height) }

pub fn Camera.spot_at(self, x: F64, y: F64) -> Spot {
  Spot.nearest((x - @width / 2.0) / @pixels_per_mm(), (y - @height / 2.0) / @pixels_per_mm())
}

pub fn Camera.pixel_of(self, x: F64, y: F64) -> (F64, F64) {
  (@width / 2.0 + x * @pixels_per_mm(), @height / 2.0 + y * @pixels_per_mm())
}

expect Camera { width: 400.0, height: 900.0 }.spot_at(0.0, 500.0) == Spot { x: -400, y: 100 }
expect Camera { width: 2000.0, height: 1240.0 }.pixel_of(10.0, -310.0) == (1020.0, 0.0)
