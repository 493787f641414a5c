import random

// Builds a file from the standard's own terms. `data` is the rows, each after its filter's number.
fn file_of(
  size: (u32, u32),
  depth: u8,
  kind: Kind,
  data: [u8],
  extras: [(Text, List<u8>)] = [],
  interlace: u8 = 0,
) -> List<u8> {
  var file = copy signature[..]
  header = concat([size.0.be_bytes(), size.1.be_bytes(), [depth, kind.code, 0, 0, interlace]])
  put_chunk(edit file, "IHDR", header)
  for (name, body) in extras { put_chunk(edit file, name, body) }
  put_chunk(edit file, "IDAT", gzip.compress(data, :zlib))
  put_chunk(edit file, "IEND", [])
  file
}

fn reds(file: [u8]) -> List<u8> { decode(file).picture.pixels.map(color => color.red) }

test "a picture reads back as it was written" (
  colors: List<Color>,
  last: Color,
  across: u8,
  down: u8,
) {
  all = colors + [last]
  source = picture.paint(1 + across % 20, 1 + down % 20, (x, y) => all[(x + 7 * y) % all.size])
  image = decode(encode(source))
  expect image.picture == source
  expect image.opacity.all(level => level == 255)
}

test "gray at each depth" {
  expect reds(file_of((3, 1), 1, :gray, [0, 0b1010_0000])) == [255, 0, 255]
  expect reds(file_of((3, 1), 2, :gray, [0, 0b0110_1100])) == [85, 170, 255]
  expect reds(file_of((3, 1), 4, :gray, [0, 0x1F, 0x20])) == [17, 255, 34]
  expect reds(file_of((2, 1), 16, :gray, [0, 0x12, 0x34, 0xFF, 0xFF])) == [0x12, 255]
}

test "a 16-bit sample is read as its high byte, or kept from becoming zero" {
  file = file_of((4, 1), 16, :gray, [0, 0, 0, 0, 1, 0, 0xFF, 2, 0xFF])
  expect reds(file) == [0, 0, 0, 2]
  expect decode(file, :keep_nonzero).picture.pixels.map(color => color.red) == [0, 1, 1, 2]
}

test "each filter" {
  rows: List<u8> = [1, 10, 5, 250, 2, 1, 2, 3, 3, 5, 0, 1, 4, 1, 1, 1]
  expect reds(file_of((3, 4), 8, :gray, rows)) == [10, 15, 9, 11, 17, 12, 10, 13, 13, 11, 14, 15]
  expect reds(file_of((2, 1), 8, :rgb, [1, 1, 2, 3, 10, 20, 30])) == [1, 11]
}

test "an interlaced file" {
  rows: List<u8> = [0, 1, 0, 3, 0, 7, 9, 0, 2, 0, 8, 0, 4, 5, 6]
  expect reds(file_of((3, 3), 8, :gray, rows, interlace: 1)) == [1, 2, 3, 4, 5, 6, 7, 8, 9]
}

test "each kind of transparency" {
  palette: List<(Text, List<u8>)> = [("PLTE", [1, 2, 3, 4, 5, 6]), ("tRNS", [9]), ("tEXt", [0])]
  indexed = decode(file_of((2, 1), 4, :indexed, [0, 0x10], palette))
  expect indexed.picture.pixels[0] == Color { red: 4, green: 5, blue: 6 }
  expect indexed.opacity == [255, 9]

  key: List<(Text, List<u8>)> = [("tRNS", [0, 1, 0, 2, 0, 3])]
  expect decode(file_of((2, 1), 8, :rgb, [0, 1, 2, 3, 1, 2, 4], key)).opacity == [0, 255]
  expect decode(file_of((1, 1), 8, :gray_alpha, [0, 1, 2])).opacity == [2]
  expect decode(file_of((1, 1), 8, :rgb_alpha, [0, 1, 2, 3, 4])).opacity == [4]
}

test "a one-bit file may name its transparent white as 255" {
  key: List<(Text, List<u8>)> = [("tRNS", [0, 255])]
  expect decode(file_of((2, 1), 1, :gray, [0, 0b0100_0000], key)).opacity == [255, 0]
}

test "invalid files are refused" {
  expect decode("GIF89a") fails :not_png
  expect decode(file_of((0, 1), 8, :gray, [0])) fails :bad_header
  expect decode(file_of((1, 1), 4, :rgb, [0, 0, 0])) fails :bad_header
  expect decode(file_of((1, 1), 8, :gray, [0, 0], [("NEWS", [])])) fails :unknown_chunk
  expect decode(file_of((1, 1), 8, :indexed, [0, 0])) fails :bad_palette
  expect decode(file_of((1, 1), 8, :gray, [5, 0])) fails :bad_pixels
  expect decode(file_of((1, 1), 8, :gray, [0, 0, 0])) fails :bad_pixels
}

test "a huge size with no pixels behind it is refused" {
  size = each(u32(60_000), u32(0x7FFF_FFFF))
  expect decode(file_of((size, size), 16, :rgb_alpha, [0])) fails :bad_pixels
}

test "a file that's cut short or has a changed byte is refused" {
  var file = encode(picture.paint(2, 2, (x, y) => gray(u8(x + y))))
  at = each(0..file.size)
  expect decode(file[..at]) fails _
  file[at] ^= 0x10
  expect decode(file) fails _
}

test "any rows under any header are read or refused" (
  kind: Kind,
  bytes: List<u8>,
  shape: (u8, u8, u8),
  is_interlaced: Bool,
) {
  (width, height) = (1 + shape.0 % 10, 1 + shape.1 % 10)
  depth = kind.depths[shape.2 % kind.depths.size]
  size = Header { width, height, kind, depth, is_interlaced }.data_size() else panic("it's small")
  rows = List.filled_by(size, i => (bytes.get(i) else 0) % 6)
  file = file_of((width, height), depth, kind, rows, [("PLTE", bytes)], u8(Int(is_interlaced)))
  image = decode(file) catch :bad_pixels | :bad_palette { return }
  expect image.picture.width == width and image.picture.height == height
}

// The plain version undoes the filters a byte at a time, and reads one pixel at a time.
fn plain_decode(file: [u8]) -> Image {
  chunks = read_chunks(file, :high_byte)
  header = chunks.header
  size = header.data_size() else fail Problem.bad_pixels
  var data = gzip.decompress(chunks.compressed, size, :zlib) catch _ { fail Problem.bad_pixels }
  if data.size != size { fail Problem.bad_pixels }

  count = header.width * header.height
  var pixels = List.filled(count, picture.black), opacity = List.filled(count, u8(0)), at = 0
  for pass in header.passes() {
    columns = header.columns(pass)
    var above = List.filled(header.bytes_for(columns), u8(0))
    for y in pass.top..header.height by pass.y_step {
      filter = data[at]
      edit row = data[at + 1..at + 1 + above.size]
      unfilter(filter, edit row, above, header.bytes_for(1))
      for column in 0..columns {
        place = y * header.width + pass.left + column * pass.x_step
        (pixels[place], opacity[place]) = chunks.pixel(row, column)
      }

      above.copy_from(row)
      at += 1 + above.size
    }
  }

  Image { picture: Picture { width: header.width, height: header.height, pixels }, opacity }
}

fn unfilter(filter: u8, edit row: [u8], above: [u8], pixel_size: Int) {
  if filter > 4 { fail Problem.bad_pixels }
  for i in 0..row.size {
    (left, corner) = if i < pixel_size {
      (u8(0), u8(0))
    } else {
      (row[i - pixel_size], above[i - pixel_size])
    }

    row[i] = row[i] +% match filter {
      0 => 0
      1 => left
      2 => above[i]
      3 => u8((Int(left) + Int(above[i])) / 2)
      else => paeth(left, above[i], corner)
    }
  }
}

fn paeth(left: u8, up: u8, corner: u8) -> u8 {
  estimate = Int(left) + Int(up) - Int(corner)
  from_left = (estimate - left).abs()
  from_up = (estimate - up).abs()
  from_corner = (estimate - corner).abs()
  if from_left <= min(from_up, from_corner) {
    left
  } else if from_up <= from_corner {
    up
  } else {
    corner
  }
}

test "it reads or refuses a file as the plain version does" (
  kind: Kind,
  shape: (u8, u8, u8),
  seed: u16,
  colors: u8,
  is_interlaced: Bool,
  has_transparency: Bool,
) {
  (width, height) = (1 + shape.0 % 80, 1 + shape.1 % 5)
  depth = kind.depths[shape.2 % kind.depths.size]
  header = Header { width, height, kind, depth, is_interlaced }
  var rng = random.new(seed), rows = List<u8>()
  for pass in header.passes() {
    for _ in 0..header.rows(pass) {
      // Unfiltered rows of one or two values are opaque, or keep within a palette.
      (filter, low, spread) = (rng.below(5), rng.below(2) * 255, [1, 2, 256][rng.below(3)])
      rows.push(u8(filter))
      for _ in 0..header.bytes_for(header.columns(pass)) { rows.push(u8(low ^ rng.below(spread))) }
    }
  }

  palette = List.filled_by(3 * (256 >> (colors % 8)) + colors / 128, _ => u8(rng.below(256)))
  var extras: List<(Text, List<u8>)> = [("PLTE", palette)]
  if has_transparency { extras.push(("tRNS", [0, 1, 0, 0, 0, 0])) }
  file = file_of((width, height), depth, kind, rows, extras, u8(Int(is_interlaced)))
  expected = plain_decode(file) catch :bad_palette {
    expect decode(file) fails :bad_palette
    return
  }

  expect decode(file) == expected
}

test "a picture that takes several chunks reads back" {
  set_time_limit(120s)
  var rng = random.new(1)
  source = picture.paint(600, 600, (_, _) => Color.of_packed(u32.wrap(rng.next())))
  file = encode(source)
  expect file.size > 1 << 20 and decode(file).picture == source
}
