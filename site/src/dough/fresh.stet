// The sheet as it's rolled out, in the middle of the table. Lengths here are in millimeters.

pub const length = 540
pub const width = 320

// Thicknesses are in nanometers, so that many small changes add up truly.
pub const nanometers_per_mm = 1_000_000
pub const usual_thickness = 2 * nanometers_per_mm
const unevenness = usual_thickness / 10

// Roughly how far a place is inside the rim, which is negative outside it. The sheet is a rounded
// oblong whose edge wanders a little, as it would if it were rolled by hand.
pub fn depth_inside(x: F64, y: F64) -> F64 {
  corner = 80.0
  past_x = x.abs() - (F64(length) / 2.0 - corner)
  past_y = y.abs() - (F64(width) / 2.0 - corner)
  outside = max(past_x, 0.0).hypot(max(past_y, 0.0)) + min(max(past_x, past_y), 0.0)
  wander = 6.0 + 4.0 * (x / 53.0 + y / 61.0 + 1.0).sin() + 2.0 * (x / 29.0 - y / 23.0).sin()
  corner - outside - wander
}

// The sheet is a little uneven, which is what makes its tears ragged.
pub fn thickness(x: F64, y: F64) -> Int {
  claim (result - usual_thickness).abs() <= unevenness

  lumps = (x / 8.0 + 1.5 * (y / 19.0).sin()).sin() * (y / 9.0 + 1.5 * (x / 23.0).sin()).sin()
  usual_thickness + (lumps * F64(unevenness)).to_int_clamped(-unevenness, unevenness)
}

test "the rim never wanders out of its oblong" {
  (right, bottom) = (F64(length / 2), F64(width / 2))
  for step in -2 * length..=2 * length {
    at = F64(step) / 4.0
    for (x, y) in [(at, bottom), (at, -bottom), (right, at), (-right, at)] {
      expect depth_inside(x, y) <= 0.0
    }
  }
}
