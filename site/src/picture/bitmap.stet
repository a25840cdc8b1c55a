import ./color { Color }

// Red, green, blue and opacity for each pixel, row by row, as a canvas takes them.
pub data Bitmap { width: Int, height: Int, bytes: List<u8> }

pub fn Bitmap.new(width: Int, height: Int) -> Bitmap {
  Bitmap { width, height, bytes: List.filled(4 * width * height, u8(0)) }
}

pub fn Bitmap.opacity(self, column: Int, row: Int) -> F64 {
  F64(@bytes[4 * (row * @width + column) + 3]) / 255.0
}

// Lays a translucent color over a pixel.
pub fn Bitmap.glaze(edit self, column: Int, row: Int, paint: Color, opacity: F64) {
  if opacity <= 0.0 { return }
  at = 4 * (row * @width + column)
  under = Color { red: F64(@bytes[at]), green: F64(@bytes[at + 1]), blue: F64(@bytes[at + 2]) }
  together = opacity + @opacity(column, row) * (1.0 - opacity)
  mixed = under.toward(paint, opacity / together)
  @bytes[at] = byte(mixed.red)
  @bytes[at + 1] = byte(mixed.green)
  @bytes[at + 2] = byte(mixed.blue)
  @bytes[at + 3] = byte(255.0 * together)
}

fn byte(value: F64) -> u8 { u8((value + 0.5).to_int_clamped(0, 255)) }

test "two half-clear glazes let a quarter through" {
  var picture = Bitmap(1, 1)
  picture.glaze(0, 0, Color { red: 240.0, green: 0.0, blue: 0.0 }, 0.5)
  picture.glaze(0, 0, Color { red: 0.0, green: 0.0, blue: 240.0 }, 0.5)
  expect picture.bytes == [80, 0, 160, 192]
}
