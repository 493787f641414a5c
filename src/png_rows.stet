// The loops over a PNG file's rows, in vector code.

import cpu/simd512
import ./array
import ./picture { Color }

// No pixel has more bytes than this, so one short vector holds any.
const widest = 8

type PixelSize = Int where 1 <= it <= widest

// The bits in a sample.
pub type Depth = Int where it is 1 | 2 | 4 | 8 | 16

// Undoes the filters of one row after another. Each list has room for a vector past the row's end.
pub type Rows {
  pub readonly size: Size,
  pixel_size: PixelSize,
  stored: List<u8>,
  row: List<u8>,
  above: List<u8>,
}
  claim @stored.size == @size + widest and @row.size == @stored.size and @above.size == @stored.size

pub fn Rows.new(size: Size, pixel_size: PixelSize) -> Rows {
  claim result.size == size and result.pixel_size == pixel_size
  claim every byte in result.current() { byte == 0 }

  blank = List.filled(size + widest, u8(0))
  Rows { size, pixel_size, stored: blank, row: blank, above: blank }
}

pub fn Rows.current(self) -> [u8] { @row[..@size] }

// The PNG standard's guess at a byte, from those to its left, above it and above the left one.
spec fn guess_for(filter: Int, left: Int, up: Int, corner: Int) -> Int {
  match filter {
    1 => left
    2 => up
    3 => (left + up) / 2
    4 => {
      estimate = left + up - corner
      (to_left, to_up, to_corner) =
        ((estimate - left).abs(), (estimate - up).abs(), (estimate - corner).abs())
      if to_left <= to_up and to_left <= to_corner {
        left
      } else if to_up <= to_corner {
        up
      } else {
        corner
      }
    }
    else => 0
  }
}

// Each of the first `count` bytes of the row is what's stored, plus the standard's guess.
spec fn is_unfiltered(
  row: [u8],
  count: Int,
  filter: Int,
  stored: [u8],
  above: [u8],
  step: Int,
) -> Bool {
  count <= min(row.size, min(stored.size, above.size)) and every i in 0..count {
    row[i]
      == (
        stored[i]
          + guess_for(filter, row.get(i - step) else 0, above[i], above.get(i - step) else 0)
      ) % 256
  }
}

// Each byte is stored as its difference from a guess, which is made from the bytes near it.
// Returns false if there's no such filter.
pub simd fn Rows.advance(edit self, filter: u8, stored: [u8]) -> Bool {
  require stored.size == @size
  claim @size == old @size and @pixel_size == old @pixel_size
  claim result == (filter <= 4)
  claim if result {
    is_unfiltered(@row, @size, filter, stored, old @row, @pixel_size)
  }

  swap(edit @row, edit @above)
  match filter {
    0 => @row[..@size].copy_from(stored)
    1 => @add_guesses(1, stored)
    2 => add_above(stored, @above[..@size], edit @row[..@size])
    3 => @add_guesses(3, stored)
    4 => @add_guesses(4, stored)
    else => return false
  }

  true
}

inline fn add_above(stored: [u8], above: [u8], edit row: [u8]) {
  require above.size == stored.size, row.size == stored.size

  for i in 0..stored.size { row[i] = stored[i] +% above[i] }
}

// Does a pixel at a time. The lanes past its end write bytes that the next pixel then replaces.
inline fn Rows.add_guesses(edit self, filter: u8, stored: [u8]) {
  proved require filter is 1 | 3 | 4, stored.size == @size
  claim @size == old @size and @pixel_size == old @pixel_size
  claim is_unfiltered(@row, @size, filter, stored, old @above, @pixel_size)

  @stored[..@size].copy_from(stored)
  (padded, above, step) = (@stored[..], @above[..], @pixel_size)
  edit row = @row[..]
  var left = [i16(0); widest], corner = [i16(0); widest], at: Size = 0
  while at < stored.size {
    invariant at == 0 or step <= at < stored.size + step
    invariant is_unfiltered(row, at, filter, padded, above, step)
    invariant every k in 0..step {
      left[k] == (row.get(at - step + k) else 0) and corner[k] == (above.get(at - step + k) else 0)
    }

    decreases stored.size + widest - at

    (differences, ups) = (padded[at..at + widest], above[at..at + widest])
    edit pixel = row[at..at + widest]
    var up = [i16(0); widest], difference = [i16(0); widest]
    for k in 0..widest { up[k] = i16(ups[k]) }
    for k in 0..widest { difference[k] = i16(differences[k]) }
    for k in 0..widest {
      left[k] = unfilter(filter, difference[k], left[k], up[k], corner[k])
    }

    for k in 0..widest { pixel[k] = u8.wrap(left[k]) }
    corner = up
    at += step
  }
}

// The operators only wrap so that they need no guards. For bytes, the result is the exact one.
inline fn unfilter(filter: u8, difference: i16, left: i16, up: i16, corner: i16) -> i16 {
  claim if filter is 1 | 3 | 4
      and 0 <= difference <= 255
      and 0 <= left <= 255
      and 0 <= up <= 255
      and 0 <= corner <= 255 {
    result == (difference + guess_for(filter, left, up, corner)) % 256
  }

  guess = match filter {
    1 => left
    3 => (left +% up) >> 1
    else => paeth(left, up, corner)
  }

  (difference +% guess) & 255
}

// Returns the neighbor that's nearest to left + up - corner.
inline fn paeth(left: i16, up: i16, corner: i16) -> i16 {
  threshold = (3 *% corner -% up) -% left
  (low, high) = (min(left, up), max(left, up))
  unless_high = if high <= threshold { low } else { corner }
  if threshold <= low { high } else { unless_high }
}

// A vector looks up this many colors at once.
const short_palette = 64

pub data Palette { depth: Depth, colors: List<Color>, channels: [[u8; short_palette]; 3] }

// `channels` has the first of the colors.
pub spec fn Palette.is_consistent(self) -> Bool {
  every i in 0..min(@colors.size, short_palette) {
    Color { red: @channels[0][i], green: @channels[1][i], blue: @channels[2][i] } == @colors[i]
  }
}

pub type Shortcut = rgb | rgb_alpha | indexed(Palette) | unavailable

pub spec fn Shortcut.suits(self, channels: Int, depth: Depth) -> Bool {
  match self {
    :rgb => channels == 3 and depth == 8
    :rgb_alpha => channels == 4 and depth == 8
    :indexed(palette) =>
      channels == 1 and palette.depth == depth and depth <= 8 and palette.is_consistent()
    :unavailable => true
  }
}

pub fn Shortcut.for_palette(depth: Depth, take colors: List<Color>) -> Shortcut {
  claim result is :indexed(palette)
    and palette.depth == depth
    and palette.colors == colors
    and palette.is_consistent()

  first: [Color; short_palette] = array.filled_by(i => colors.get(i) else picture.black)
  channels = [
    array.map(first, color => color.red),
    array.map(first, color => color.green),
    array.map(first, color => color.blue),
  ]

  :indexed(Palette { depth, colors, channels })
}

// Samples of up to eight bits are packed from each byte's highest bit down.
pub spec fn packed_sample(row: [u8], index: Int, depth: Depth) -> Int {
  byte = row.get(index * depth / 8) else 0
  if depth >= 8 {
    byte
  } else {
    (Int(byte) >> (8 - depth - (index * depth).floor_mod(8))) % (1 << depth)
  }
}

// The pixel in this column is opaque, and has this color.
pub spec fn Shortcut.gives(self, row: [u8], column: Int, color: Color) -> Bool {
  match self {
    :rgb => row.get(3 * column) == color.red
      and row.get(3 * column + 1) == color.green
      and row.get(3 * column + 2) == color.blue
    :rgb_alpha => row.get(4 * column) == color.red
      and row.get(4 * column + 1) == color.green
      and row.get(4 * column + 2) == color.blue
      and row.get(4 * column + 3) == 255
    :indexed(palette) => palette.colors.get(packed_sample(row, column, palette.depth)) == color
    :unavailable => false
  }
}

// Reads a row's pixels. Returns false if they have to be read one at a time, which includes any row
// with a pixel that's transparent or isn't in the palette.
pub fn Shortcut.read(self, row: [u8], edit pixels: [Color]) -> Bool {
  proved require if self is :indexed(palette) {
    palette.is_consistent() and pixels.size * palette.depth <= 8 * row.size
  }

  claim if result {
    every column, color in pixels { @gives(row, column, color) }
  }

  match self {
    :rgb => read_rgb(row, edit pixels)
    :rgb_alpha => read_rgb_alpha(row, edit pixels)
    :indexed(palette) => {
      if palette.depth == 8 { return palette.look_up(row, edit pixels) }
      palette.look_up(unpack(row, palette.depth)[..pixels.size], edit pixels)
    }
    :unavailable => false
  }
}

simd fn read_rgb(row: [u8], edit pixels: [Color]) -> Bool {
  require row.size == 3 * pixels.size

  simd512.enable()
  for i in 0..pixels.size {
    pixels[i] = Color { red: row[3 * i], green: row[3 * i + 1], blue: row[3 * i + 2] }
  }

  true
}

simd fn read_rgb_alpha(row: [u8], edit pixels: [Color]) -> Bool {
  require row.size == 4 * pixels.size
  claim if result {
    every column, color in pixels { Shortcut.rgb_alpha.gives(row, column, color) }
  }

  simd512.enable()
  var least = u8(255)
  for i in 0..pixels.size {
    pixels[i] = Color { red: row[4 * i], green: row[4 * i + 1], blue: row[4 * i + 2] }
    least = min(least, row[4 * i + 3])
  }

  least == 255
}

// For the depths 1, 2 and 4, the samples that are packed in each byte, with a byte for each.
const unpacked: [[u64; 256]; 3] = array.filled_by(i => array.filled_by(byte => {
  depth = 1 << i
  var samples = u64(0)
  for k in 0..8 / depth {
    samples |= u64((byte >> (8 - depth * (k + 1))) % (1 << depth)) << (8 * k)
  }

  samples
}))

proof fn table_unpacks(depth: Depth, byte: u8, k: Int) {
  require depth < 8, 0 <= k < 8 / depth
  claim u8.wrap(unpacked[depth / 2][byte] >> (8 * k))
      == (Int(byte) >> (8 - depth * (k + 1))) % (1 << depth) by {
    cases depth, k
  }
}

fn unpack(row: [u8], depth: Depth) -> List<u8> {
  require depth < 8
  claim result.size == row.size * (8 / depth) + 8
  claim every i in 0..row.size * (8 / depth) { result[i] == packed_sample(row, i, depth) }

  (table, step) = (unpacked[depth / 2][..], 8 / depth)
  var samples = List.filled(row.size * step + 8, u8(0))
  for i, byte in row {
    samples.store_le64(i * step, table[byte])
    prove every k in 0..step { samples[i * step + k] == u8.wrap(table[byte] >> (8 * k)) }
    prove every k in 0..step {
      samples[i * step + k] == packed_sample(row, i * step + k, depth)
    } by {
      table_unpacks(depth, byte, k)
    }
  }

  samples
}

simd fn Palette.look_up(self, indexes: [u8], edit pixels: [Color]) -> Bool {
  require indexes.size == pixels.size
  claim if result and @is_consistent() {
    every i, color in pixels { @colors.get(indexes[i]) == color }
  }

  simd512.enable()
  var highest = u8(0)
  for done, index in indexes {
    invariant every k in 0..done { indexes[k] <= highest }

    highest = max(highest, index)
  }

  if highest >= @colors.size { return false }
  if highest >= short_palette {
    for i, index in indexes { pixels[i] = @colors[index] }
    return true
  }

  [reds, greens, blues] = @channels
  for i in 0..indexes.size {
    index = indexes[i] & (short_palette - 1)
    pixels[i] = Color { red: reds[index], green: greens[index], blue: blues[index] }
  }

  true
}

pub simd fn write_rgb(pixels: [Color], edit row: [u8]) {
  require row.size == 3 * pixels.size
  claim every i, color in pixels {
    row[3 * i] == color.red and row[3 * i + 1] == color.green and row[3 * i + 2] == color.blue
  }

  simd512.enable()
  for i in 0..pixels.size {
    row[3 * i] = pixels[i].red
    row[3 * i + 1] = pixels[i].green
    row[3 * i + 2] = pixels[i].blue
  }
}
