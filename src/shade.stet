// Colors as points in a space where distance is roughly how different they look.

import ./picture { Pixels, Color }

pub data Shade { red: F32 = 0.0, green: F32 = 0.0, blue: F32 = 0.0 }

// The eye is most sensitive to green, and least to blue. Black and white are about 1 apart.
inline fn Shade.of_levels(red: F32, green: F32, blue: F32) -> Shade {
  Shade { red: red * (0.53 / 255.0), green: green * (0.74 / 255.0), blue: blue * (0.41 / 255.0) }
}

pub fn Shade.of(color: Color) -> Shade {
  Shade.of_levels(F32(color.red), F32(color.green), F32(color.blue))
}

pub inline fn Shade.of_packed(word: u32) -> Shade {
  Shade.of_levels(F32(i32(word & 255)), F32(i32((word >> 8) & 255)), F32(i32((word >> 16) & 255)))
}

// Chooses each channel by itself, which vector code can do.
pub inline fn Shade.choose(is_first: Bool, first: Shade, second: Shade) -> Shade {
  Shade {
    red: if is_first { first.red } else { second.red },
    green: if is_first { first.green } else { second.green },
    blue: if is_first { first.blue } else { second.blue },
  }
}

pub fn Shade.plus(self, other: Shade) -> Shade {
  Shade { red: @red + other.red, green: @green + other.green, blue: @blue + other.blue }
}

pub fn Shade.minus(self, other: Shade) -> Shade {
  Shade { red: @red - other.red, green: @green - other.green, blue: @blue - other.blue }
}

pub fn Shade.times(self, factor: F32) -> Shade {
  Shade { red: @red * factor, green: @green * factor, blue: @blue * factor }
}

pub fn Shade.dot(self, other: Shade) -> F32 {
  @red * other.red + @green * other.green + @blue * other.blue
}

pub fn Shade.squared_distance(self, other: Shade) -> F32 {
  difference = @minus(other)
  difference.dot(difference)
}

// A number for each spot of a cell.
pub type Plane = [F32; 64]

// A cell's shades, with each channel by itself, as vector code needs them.
pub data Shades { red: Plane, green: Plane, blue: Plane }

pub inline fn Shades.of(pixels: Pixels) -> Shades {
  var red = [F32(0); 64], green = [F32(0); 64], blue = [F32(0); 64]
  for k in 0..64 {
    one = Shade.of(pixels[k])
    (red[k], green[k], blue[k]) = (one.red, one.green, one.blue)
  }

  Shades { red, green, blue }
}

pub inline fn Shades.at(self, spot: Int) -> Shade {
  Shade { red: @red[spot], green: @green[spot], blue: @blue[spot] }
}

expect 0.99 < Shade.of(picture.black).squared_distance(Shade.of(picture.white)) < 1.01
