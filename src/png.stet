// Reads every kind of PNG file, and writes 24-bit ones.

import crc
import cursor
import gzip
import ./picture { Color, Length, Picture, gray }
import ./png_rows { Depth, Rows, Shortcut }

const signature: [u8; 8] = [0x89, 'P', 'N', 'G', '\r', '\n', 0x1A, '\n']

pub table Problem | message: Str {
  not_png         | "it isn't a PNG file"
  truncated       | "the PNG file is cut short"
  bad_checksum    | "the PNG file is damaged: a checksum is wrong"
  bad_header      | "the PNG file has an invalid header"
  unknown_chunk   | "the PNG file needs a feature that isn't in the standard"
  bad_palette     | "the PNG file's palette is invalid, or lacks a color"
  bad_pixels      | "the PNG file's pixel data is damaged"
}

// `opacity` has a byte for each pixel, which is 255 unless the pixel is transparent.
pub data Image { picture: Picture, opacity: List<u8> } where opacity.size == picture.pixels.size

// How a 16-bit sample becomes 8 bits. With `keep_nonzero` it's the high byte too, but at least 1
// unless the sample is 0. So only what was black, or fully transparent, is read as that.
pub type Narrowing = high_byte | keep_nonzero

table Kind   | code: u8 | channels: Int | depths: List<u8> {
  gray       | 0        | 1             | [1, 2, 4, 8, 16]
  rgb        | 2        | 3             | [8, 16]
  indexed    | 3        | 1             | [1, 2, 4, 8]
  gray_alpha | 4        | 2             | [8, 16]
  rgb_alpha  | 6        | 4             | [8, 16]
}

data Header { width: Length, height: Length, kind: Kind, depth: Depth, is_interlaced: Bool }
  where depth >= 8 or kind is :gray | :indexed

// The contents of the chunks that affect the pixels, and how to read them.
data Chunks {
  header: Header,
  palette: List<u8>,
  transparency: List<u8>,
  compressed: List<u8>,
  narrowing: Narrowing,
}

// The pixels that are stored together: all of them, or one of the seven parts of an interlaced
// file.
data Pass { left: Offset, top: Offset, x_step: Step, y_step: Step }

type Offset = Int where 0 <= it < 8
type Step = Int where 1 <= it <= 8

const interlaced_passes: List<Pass> = [
  Pass { left: 0, top: 0, x_step: 8, y_step: 8 },
  Pass { left: 4, top: 0, x_step: 8, y_step: 8 },
  Pass { left: 0, top: 4, x_step: 4, y_step: 8 },
  Pass { left: 2, top: 0, x_step: 4, y_step: 4 },
  Pass { left: 0, top: 2, x_step: 2, y_step: 4 },
  Pass { left: 1, top: 0, x_step: 2, y_step: 2 },
  Pass { left: 0, top: 1, x_step: 1, y_step: 2 },
]

// Returns the passes that have any pixels.
fn Header.passes(self) -> List<Pass> {
  claim result.size <= 7 and every pass in result { pass.left < @width and pass.top < @height }

  if not @is_interlaced { return [Pass { left: 0, top: 0, x_step: 1, y_step: 1 }] }
  interlaced_passes.filter(pass => pass.left < @width and pass.top < @height)
}

fn Header.columns(self, pass: Pass) -> Int { (@width - pass.left).ceil_div(pass.x_step) }

fn Header.rows(self, pass: Pass) -> Int { (@height - pass.top).ceil_div(pass.y_step) }

fn Header.bytes_for(self, pixels: Length) -> Size { (pixels * @kind.channels * @depth).ceil_div(8) }

// Each row starts with its filter's number.
spec fn Header.size_of(self, pass: Pass) -> Int {
  if pass.left >= @width { 0 } else { @rows(pass) * (1 + @bytes_for(@columns(pass))) }
}

// Returns the size of the pixel data once it's decompressed, or none if no file could hold it.
fn Header.data_size(self) -> Size? {
  claim if result is some(size) { size == @passes().sum(pass => @size_of(pass)) }

  var total = i128(0)
  passes = @passes()
  for done, pass in passes {
    invariant total == passes[..done].sum(earlier => @size_of(earlier)) and 0 <= total <= done << 70

    total += i128(@rows(pass)) * i128(1 + @bytes_for(@columns(pass)))
  }

  Size.of(try Int.of(total))
}

pub fn decode(file: [u8], narrowing: Narrowing = :high_byte) -> Image {
  claim never panics
  claim terminates

  chunks = read_chunks(file, narrowing)
  header = chunks.header
  size = header.data_size() else fail Problem.bad_pixels
  data = gzip.decompress(chunks.compressed, size, :zlib) catch _ { fail Problem.bad_pixels }
  if data.size != size { fail Problem.bad_pixels }

  // The data is all there, so a header alone can't make this use much memory.
  count = header.width * header.height
  var pixels = List.filled(count, picture.black)
  var opacity = List.filled(count, u8(255))
  var at: Size = 0
  (shortcut, passes) = (chunks.shortcut(), header.passes())
  for done, pass in passes {
    invariant at + passes[done..].sum(later => header.size_of(later)) == data.size
    invariant pixels.size == count and opacity.size == count

    prove every later in passes { header.size_of(later) >= 0 }
    end = at + header.rows(pass) * (1 + header.bytes_for(header.columns(pass)))
    chunks.read_pass(pass, data[at..end], shortcut, edit pixels, edit opacity)
    at = end
  }

  Image { picture: Picture { width: header.width, height: header.height, pixels }, opacity }
}

fn Chunks.read_pass(
  self,
  pass: Pass,
  data: [u8],
  shortcut: Shortcut,
  edit pixels: [Color],
  edit opacity: [u8],
) {
  proved require pass.left < @header.width,
    pass.top < @header.height,
    data.size == @header.size_of(pass)
  proved require pixels.size == @header.width * @header.height, opacity.size == pixels.size
  proved require @can_take(shortcut)

  columns = @header.columns(pass)
  var rows = Rows.new(@header.bytes_for(columns), @header.bytes_for(1))
  for number in 0..@header.rows(pass) {
    stored = data.chunk(number, 1 + rows.size)
    if not rows.advance(stored[0], stored[1..]) { fail Problem.bad_pixels }
    y = pass.top + number * pass.y_step
    start = y * @header.width + pass.left
    if pass.x_step == 1
        and @read_row(shortcut, rows.current(), edit pixels[start..start + columns]) {
      continue
    }

    for column in 0..columns {
      place = start + column * pass.x_step
      (pixels[place], opacity[place]) = @pixel(rows.current(), column)
    }
  }
}

// A shortcut gives just what reading each pixel by itself would.
fn Chunks.read_row(self, shortcut: Shortcut, row: [u8], edit pixels: [Color]) -> Bool {
  proved require @can_take(shortcut),
    1 <= pixels.size < 1 << 31,
    row.size == @header.bytes_for(pixels.size)
  claim if result {
    every column, color in pixels { @pixel(row, column) == (color, 255) }
  }

  is_read = shortcut.read(row, edit pixels)
  prove if is_read {
    every column, color in pixels { @pixel(row, column) == (color, 255) }
  } by {
    prove every column, color in pixels { @pixel(row, column) == (color, 255) } by {
      shortcut_is_right(self, shortcut, row, column, color)
    }
  }

  is_read
}

proof fn shortcut_is_right(
  chunks: Chunks,
  shortcut: Shortcut,
  row: [u8],
  column: Int,
  color: Color,
) {
  require 0 <= column < 1 << 31,
    (column + 1) * chunks.header.kind.channels * chunks.header.depth <= 8 * row.size
  require chunks.can_take(shortcut), shortcut.gives(row, column, color)
  claim chunks.pixel(row, column) == (color, 255) by {
    cases chunks.header.kind, chunks.header.depth
  }
}

spec fn Chunks.can_take(self, shortcut: Shortcut) -> Bool {
  if shortcut is :unavailable { return true }
  shortcut.suits(@header.kind.channels, @header.depth)
    and @transparency.is_empty()
    and if shortcut is :indexed(palette) {
      every i, color in palette.colors {
        if @header.kind is :gray {
          i < 1 << @header.depth and color == gray(to_eight_bits(i, @header.depth))
        } else {
          3 * i + 2 < @palette.size
            and color == Color {
              red: @palette[3 * i],
              green: @palette[3 * i + 1],
              blue: @palette[3 * i + 2],
            }
        }
      }
    }
}

// Returns a way to read whole rows at once, for the common kinds of opaque picture.
fn Chunks.shortcut(self) -> Shortcut {
  claim @can_take(result)

  if not @transparency.is_empty() or @header.depth == 16 { return :unavailable }
  match @header.kind {
    :rgb => :rgb
    :rgb_alpha => :rgb_alpha
    :gray_alpha => :unavailable
    :gray => Shortcut.for_palette(
      @header.depth,
      List.filled_by(1 << @header.depth, value => gray(to_eight_bits(value, @header.depth))),
    )
    :indexed => Shortcut.for_palette(@header.depth, List.filled_by(@palette.size / 3, i => {
      Color { red: @palette[3 * i], green: @palette[3 * i + 1], blue: @palette[3 * i + 2] }
    }))
  }
}

fn read_chunks(file: [u8], narrowing: Narrowing) -> Chunks {
  var input = cursor.new(file.strip_prefix(signature) else fail Problem.not_png)
  ("IHDR", first) = next_chunk(edit input) else fail Problem.bad_header
  var chunks = Chunks {
    header: read_header(first),
    palette: [],
    transparency: [],
    compressed: [],
    narrowing,
  }

  loop {
    decreases input.remaining()

    (name, body) = next_chunk(edit input)
    match name {
      "PLTE" => chunks.palette = body
      "tRNS" => chunks.transparency = body
      "IDAT" => chunks.compressed.extend(body)
      "IEND" => return chunks
      // A chunk whose name starts with a small letter is safe to ignore.
      else => if name[0] is not 'a'..='z' { fail Problem.unknown_chunk }
    }
  }
}

// Returns a chunk's name and its contents.
fn next_chunk(edit input: cursor.Cursor) -> (Text, List<u8>) {
  size = input.be32() catch _ { fail Problem.truncated }
  chunk = input.bytes(4 + Int(size)) catch _ { fail Problem.truncated }
  checksum = input.be32() catch _ { fail Problem.truncated }
  if crc.crc32(0, chunk) != checksum { fail Problem.bad_checksum }
  (chunk[..4].utf8_lossy(), copy chunk[4..])
}

fn read_header(body: [u8]) -> Header {
  [_, _, _, _, _, _, _, _, depth, code, 0, 0, interlace] = body else fail Problem.bad_header
  width = Length.of(body.load_be32(0)) else fail Problem.bad_header
  height = Length.of(body.load_be32(4)) else fail Problem.bad_header
  kind = Kind.all.first_where(kind => kind.code == code) else fail Problem.bad_header
  if not kind.depths.has(depth) or interlace > 1 { fail Problem.bad_header }
  Header { width, height, kind, depth, is_interlaced: interlace == 1 }
}

// Returns the color and the opacity of one pixel of a row.
fn Chunks.pixel(self, row: [u8], column: Int) -> (Color, u8) {
  require 0 <= column < 1 << 31,
    (column + 1) * @header.kind.channels * @header.depth <= 8 * row.size

  var samples = [0; 4], levels = [u8(0); 4]
  for channel in 0..@header.kind.channels {
    samples[channel] = sample(row, column * @header.kind.channels + channel, @header.depth)
    levels[channel] = @level_of(samples[channel])
  }

  rgb = Color { red: levels[0], green: levels[1], blue: levels[2] }
  match @header.kind {
    :gray => (gray(levels[0]), @opacity_of(samples[..1]))
    :rgb => (rgb, @opacity_of(samples[..3]))
    :gray_alpha => (gray(levels[0]), levels[1])
    :rgb_alpha => (rgb, levels[3])
    :indexed => {
      index = samples[0]
      [red, green, blue] = @palette.slice(3 * index, 3 * index + 3) else fail Problem.bad_palette
      (Color { red, green, blue }, @transparency.get(index) else 255)
    }
  }
}

fn Chunks.level_of(self, value: Int) -> u8 {
  require 0 <= value < 1 << @header.depth

  if @narrowing is :keep_nonzero and @header.depth == 16 and 0 < value < 256 { return 1 }
  to_eight_bits(value, @header.depth)
}

// A file with no alpha channel may name one color that's transparent. Its samples are stored in 16
// bits, of which only as many count as the file's depth.
fn Chunks.opacity_of(self, samples: [Int]) -> u8 {
  for channel, value in samples {
    key = @transparency.be16(2 * channel) else return 255
    if Int(key) % (1 << @header.depth) != value { return 255 }
  }

  0
}

fn sample(row: [u8], index: Size, depth: Depth) -> Int {
  require (index + 1) * depth <= 8 * row.size
  claim 0 <= result < 1 << depth
  claim if depth <= 8 { result == png_rows.packed_sample(row, index, depth) }

  if depth == 16 { return row.load_be16(2 * index) }
  bit = index * depth
  (Int(row[bit / 8]) >> (8 - depth - bit % 8)) & ((1 << depth) - 1)
}

fn to_eight_bits(value: Int, depth: Depth) -> u8 {
  require 0 <= value < 1 << depth

  u8(if depth >= 8 { value >> (depth - 8) } else { value * 255 / ((1 << depth) - 1) })
}

pub fn encode(source: Picture) -> List<u8> {
  var header = List<u8>()
  header.put_be32(u32(source.width))
  header.put_be32(u32(source.height))
  header.extend([8, Kind.rgb.code, 0, 0, 0])

  var file = copy signature[..]
  put_chunk(edit file, "IHDR", header)
  for piece in gzip.compress(rows_of(source), :zlib).chunks(1 << 20) {
    put_chunk(edit file, "IDAT", piece)
  }

  put_chunk(edit file, "IEND", [])
  file
}

// Rows aren't filtered, since tiles repeat exactly and compress best as they are.
fn rows_of(source: Picture) -> List<u8> {
  claim result.size == (1 + 3 * source.width) * source.height
  claim every y in 0..source.height { holds_row(result, source, y) }

  stride = 1 + 3 * source.width
  var data = List.filled(stride * source.height, u8(0))
  for y in 0..source.height {
    invariant every at in stride * y..data.size { data[at] == 0 }

    png_rows.write_rgb(
      source.pixels.chunk(y, source.width),
      edit data[stride * y + 1..stride * (y + 1)],
    )
  }

  data
}

// A row is its filter's number, which is 0, and then each pixel's red, green and blue.
spec fn holds_row(data: [u8], source: Picture, y: Int) -> Bool {
  start = (1 + 3 * source.width) * y
  data.get(start) == 0 and every x in 0..source.width {
    (color, at) = (source.pixel(x, y), start + 1 + 3 * x)
    data.get(at) == color.red and data.get(at + 1) == color.green and data.get(at + 2) == color.blue
  }
}

fn put_chunk(edit file: List<u8>, name: Str, body: [u8]) {
  file.put_be32(u32(body.size))
  file.extend(name)
  file.extend(body)
  file.put_be32(crc.crc32(crc.crc32(0, name), body))
}
