// Pictures in memory.

pub data Color { red: u8, green: u8, blue: u8 }

pub const black = Color { red: 0, green: 0, blue: 0 }
pub const white = Color { red: 255, green: 255, blue: 255 }

pub fn gray(level: u8) -> Color { Color { red: level, green: level, blue: level } }

// A width or a height in pixels. The limit is PNG's.
pub type Length = Int where 1 <= it < 1 << 31

// The pixels are in rows, from the top left.
pub data Picture { width: Length, height: Length, pixels: List<Color> }
  where pixels.size == width * height

pub fn Picture.at(self, x: Int, y: Int) -> Color {
  require 0 <= x < @width, 0 <= y < @height

  @pixels[y * @width + x]
}

pub fn paint(width: Length, height: Length, color_at: fn(Int, Int) -> Color) -> Picture {
  var pixels = List<Color>()
  for y in 0..height {
    for x in 0..width { pixels.push(color_at(x, y)) }
  }

  Picture { width, height, pixels }
}
