import ../music/pitch { Pitch }

// Each part is from 0 to 255.
pub data Color { red: F64, green: F64, blue: F64 }

// The colors of jams and spices, from C up to B. Neighboring white keys get unlike ones.
const inks: List<Int> = [
  0xd6453d, 0x2f9c9c, 0xe8961e, 0x7a62c9, 0x5f9e3f, 0xd4508f,
  0x2fa184, 0x3585c9, 0xc9722f, 0xa24fb5, 0xa89a1f, 0x1f9fb0,
]

pub fn ink(note: Pitch) -> Color {
  hex = inks[note % 12]
  Color { red: F64(hex >> 16), green: F64((hex >> 8) & 255), blue: F64(hex & 255) }
}

pub fn Color.toward(self, other: Color, share: F64) -> Color {
  Color {
    red: @red + (other.red - @red) * share,
    green: @green + (other.green - @green) * share,
    blue: @blue + (other.blue - @blue) * share,
  }
}

pub fn Color.lit(self, light: F64) -> Color {
  Color { red: @red * light, green: @green * light, blue: @blue * light }
}
