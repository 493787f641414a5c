// Pictures in memory.

import ./tile { Spot, Tile, has_ink }

pub data Color { red: u8, green: u8, blue: u8 }

pub const black = Color { red: 0, green: 0, blue: 0 }
pub const white = Color { red: 255, green: 255, blue: 255 }

pub fn gray(level: u8) -> Color { Color { red: level, green: level, blue: level } }

// Vector code holds a color in one word, with red in the lowest byte.
pub inline fn Color.packed(self) -> u32 { u32(@red) | (u32(@green) << 8) | (u32(@blue) << 16) }

pub inline fn Color.of_packed(word: u32) -> Color {
  Color { red: u8.wrap(word), green: u8.wrap(word >> 8), blue: u8.wrap(word >> 16) }
}

// The colors of a cell, by spot.
pub type Pixels = [Color; 64]

// A width or a height in pixels. The limit is PNG's.
pub type Length = Int where 1 <= it < 1 << 31

// The pixels are in rows, from the top left.
pub data Picture { width: Length, height: Length, pixels: List<Color> }
  where pixels.size == width * height

pub fn Picture.at(self, x: Int, y: Int) -> Color {
  require 0 <= x < @width, 0 <= y < @height

  @pixels[y * @width + x]
}

// The pixel at x and y, for claims. It's black outside the picture.
pub spec fn Picture.pixel(self, x: Int, y: Int) -> Color {
  if 0 <= x < @width and 0 <= y < @height { @pixels[y * @width + x] } else { black }
}

// Returns the pixels of the cell whose top left one is at `left` and `top`.
pub inline fn Picture.cell_at(self, left: Size, top: Size) -> Pixels {
  require left + 8 <= @width, top + 8 <= @height
  claim every spot in 0..64 { result[spot] == @pixel(left + spot % 8, top + spot / 8) }

  var pixels = [black; 64]
  for y in 0..8 {
    start = (top + y) * @width + left
    pixels[8 * y..8 * y + 8].copy_from(@pixels[start..start + 8])
  }

  pixels
}

pub inline fn Picture.set_cell(edit self, left: Size, top: Size, cell: Pixels) {
  require left + 8 <= @width, top + 8 <= @height
  claim @width == old @width and @height == old @height
  claim every y in 0..@height {
    every x in 0..@width {
      @pixel(x, y)
        == if left <= x < left + 8 and top <= y < top + 8 {
          cell[8 * (y - top) + x - left]
        } else {
          (old self).pixel(x, y)
        }
    }
  }

  for y in 0..8 {
    invariant every row in 0..@height {
      every x in 0..@width {
        @pixel(x, row)
          == if left <= x < left + 8 and top <= row < top + y {
            cell[8 * (row - top) + x - left]
          } else {
            (old self).pixel(x, row)
          }
      }
    }

    start = (top + y) * @width + left
    @pixels[start..start + 8].copy_from(cell[8 * y..8 * y + 8])
  }
}

pub fn all_black(width: Length, height: Length) -> Picture {
  Picture { width, height, pixels: List.filled(width * height, black) }
}

// Returns the pixels of a cell that shows a pattern.
pub inline fn stamp(pattern: Tile, paper: Color, ink: Color) -> Pixels {
  claim every spot in 0..64 {
    result[spot] == if has_ink(pattern, spot) { ink } else { paper }
  }

  bits = pattern.reverse_bits()
  var packed = [u32(0); 64], pixels = [black; 64]
  for k in 0..64 {
    packed[k] = if ((bits >> k) & 1) == 1 { ink.packed() } else { paper.packed() }
  }

  unpack(packed, edit pixels)
  pixels
}

inline fn unpack(packed: [u32], edit pixels: [Color]) {
  require packed.size == pixels.size

  for i in 0..packed.size { pixels[i] = Color.of_packed(packed[i]) }
}

pub fn paint(width: Length, height: Length, color_at: fn(Int, Int) -> Color) -> Picture {
  var pixels = List<Color>()
  for y in 0..height {
    for x in 0..width { pixels.push(color_at(x, y)) }
  }

  Picture { width, height, pixels }
}

pub proof fn same_pixels_are_one_picture(a: Picture, b: Picture) {
  require a.width == b.width, a.height == b.height
  require every y in 0..a.height {
    every x in 0..a.width { a.pixel(x, y) == b.pixel(x, y) }
  }

  claim a == b

  prove every at in 0..a.pixels.size { a.pixels[at] == b.pixels[at] } by {
    prove a.pixel(at % a.width, at / a.width) == b.pixel(at % a.width, at / a.width)
  }
}
