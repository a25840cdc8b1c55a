// The geometry of one triangle on the screen.

pub data Pixel { x: F64, y: F64 }
pub data Facet { a: Pixel, b: Pixel, c: Pixel }

// A quantity that changes evenly across the screen.
pub data Ramp { base: F64, per_x: F64, per_y: F64 }

pub fn Ramp.at(self, x: F64, y: F64) -> F64 { @base + @per_x * x + @per_y * y }

// How fast it changes. That's never quite 0, so that it can be divided by.
pub fn Ramp.steepness(self) -> F64 { (@per_x * @per_x + @per_y * @per_y).sqrt() + 1e-9 }

// The ramp that gives each pixel's distance from the line where this one is 0.
pub fn Ramp.in_pixels(self) -> Ramp {
  steepness = @steepness()
  Ramp { base: @base / steepness, per_x: @per_x / steepness, per_y: @per_y / steepness }
}

fn Facet.twice_area(self) -> F64 {
  (@b.x - @a.x) * (@c.y - @a.y) - (@c.x - @a.x) * (@b.y - @a.y)
}

pub fn Facet.is_flat(self) -> Bool { @twice_area().abs() < 1e-6 }

// The ramp that has these values at the three corners.
pub fn Facet.ramp(self, at_a: F64, at_b: F64, at_c: F64) -> Ramp {
  area = @twice_area()
  per_x = ((at_b - at_a) * (@c.y - @a.y) - (at_c - at_a) * (@b.y - @a.y)) / area
  per_y = ((at_c - at_a) * (@b.x - @a.x) - (at_b - at_a) * (@c.x - @a.x)) / area
  Ramp { base: at_a - per_x * @a.x - per_y * @a.y, per_x, per_y }
}

// The first row of pixels that it covers, and the row after its last.
pub fn Facet.rows(self, height: Int) -> (Int, Int) {
  (first_past(min(@a.y, min(@b.y, @c.y)), height), first_past(max(@a.y, max(@b.y, @c.y)), height))
}

// The first column that it covers at the height `y`, and the column after its last.
pub fn Facet.columns(self, y: F64, width: Int) -> (Int, Int) {
  var left = F64(width), right = 0.0
  for (start, end) in [(@a, @b), (@b, @c), (@c, @a)] {
    // Going down each edge rounds it the same way for both of its triangles, so there's no seam.
    (top, bottom) = if start.y < end.y { (start, end) } else { (end, start) }
    if not (top.y <= y < bottom.y) { continue }
    x = top.x + (bottom.x - top.x) * (y - top.y) / (bottom.y - top.y)
    left = min(left, x)
    right = max(right, x)
  }

  (first_past(left, width), first_past(right, width))
}

// The first pixel whose middle isn't before `position`.
fn first_past(position: F64, count: Int) -> Int { (position - 0.5).ceil().to_int_clamped(0, count) }

test "a facet covers the pixels whose middles are in it, and blends its corners' values" {
  shape = Facet {
    a: Pixel { x: 2.0, y: 1.0 },
    b: Pixel { x: 10.0, y: 1.0 },
    c: Pixel { x: 2.0, y: 5.0 },
  }

  expect shape.rows(100) == (1, 5) and shape.rows(3) == (1, 3)
  expect shape.columns(2.5, 100) == (2, 7)
  expect shape.ramp(0.0, 8.0, 40.0).at(4.0, 2.0) == 12.0
}
