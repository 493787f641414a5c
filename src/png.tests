// Builds a file from the standard's own terms. `data` is the rows, each after its filter's number.
fn file_of(
  size: (u32, u32),
  depth: u8,
  kind: Kind,
  data: [u8],
  extras: [(Text, List<u8>)] = [],
  interlace: u8 = 0,
) -> List<u8> {
  var file = copy signature[..]
  header = concat([size.0.be_bytes(), size.1.be_bytes(), [depth, kind.code, 0, 0, interlace]])
  put_chunk(edit file, "IHDR", header)
  for (name, body) in extras { put_chunk(edit file, name, body) }
  put_chunk(edit file, "IDAT", gzip.compress(data, :zlib))
  put_chunk(edit file, "IEND", [])
  file
}

fn reds(file: [u8]) -> List<u8> { decode(file).picture.pixels.map(color => color.red) }

test "a picture reads back as it was written" (
  colors: List<Color>,
  last: Color,
  across: u8,
  down: u8,
) {
  all = colors + [last]
  source = picture.paint(1 + across % 20, 1 + down % 20, (x, y) => all[(x + 7 * y) % all.size])
  image = decode(encode(source))
  expect image.picture == source
  expect image.opacity.all(level => level == 255)
}

test "gray at each depth" {
  expect reds(file_of((3, 1), 1, :gray, [0, 0b1010_0000])) == [255, 0, 255]
  expect reds(file_of((3, 1), 2, :gray, [0, 0b0110_1100])) == [85, 170, 255]
  expect reds(file_of((3, 1), 4, :gray, [0, 0x1F, 0x20])) == [17, 255, 34]
  expect reds(file_of((2, 1), 16, :gray, [0, 0x12, 0x34, 0xFF, 0xFF])) == [0x12, 255]
}

test "each filter" {
  rows: List<u8> = [1, 10, 5, 250, 2, 1, 2, 3, 3, 5, 0, 1, 4, 1, 1, 1]
  expect reds(file_of((3, 4), 8, :gray, rows)) == [10, 15, 9, 11, 17, 12, 10, 13, 13, 11, 14, 15]
  expect reds(file_of((2, 1), 8, :rgb, [1, 1, 2, 3, 10, 20, 30])) == [1, 11]
}

test "an interlaced file" {
  rows: List<u8> = [0, 1, 0, 3, 0, 7, 9, 0, 2, 0, 8, 0, 4, 5, 6]
  expect reds(file_of((3, 3), 8, :gray, rows, interlace: 1)) == [1, 2, 3, 4, 5, 6, 7, 8, 9]
}

test "each kind of transparency" {
  palette: List<(Text, List<u8>)> = [("PLTE", [1, 2, 3, 4, 5, 6]), ("tRNS", [9]), ("tEXt", [0])]
  indexed = decode(file_of((2, 1), 4, :indexed, [0, 0x10], palette))
  expect indexed.picture.pixels[0] == Color { red: 4, green: 5, blue: 6 }
  expect indexed.opacity == [255, 9]

  key: List<(Text, List<u8>)> = [("tRNS", [0, 1, 0, 2, 0, 3])]
  expect decode(file_of((2, 1), 8, :rgb, [0, 1, 2, 3, 1, 2, 4], key)).opacity == [0, 255]
  expect decode(file_of((1, 1), 8, :gray_alpha, [0, 1, 2])).opacity == [2]
  expect decode(file_of((1, 1), 8, :rgb_alpha, [0, 1, 2, 3, 4])).opacity == [4]
}

test "invalid files are refused" {
  expect decode("GIF89a") fails :not_png
  expect decode(file_of((0, 1), 8, :gray, [0])) fails :bad_header
  expect decode(file_of((1, 1), 4, :rgb, [0, 0, 0])) fails :bad_header
  expect decode(file_of((1, 1), 8, :gray, [0, 0], [("NEWS", [])])) fails :unknown_chunk
  expect decode(file_of((1, 1), 8, :indexed, [0, 0])) fails :bad_palette
  expect decode(file_of((1, 1), 8, :gray, [5, 0])) fails :bad_pixels
  expect decode(file_of((1, 1), 8, :gray, [0, 0, 0])) fails :bad_pixels
}

test "a huge size with no pixels behind it is refused" {
  size = each(u32(60_000), u32(0x7FFF_FFFF))
  expect decode(file_of((size, size), 16, :rgb_alpha, [0])) fails :bad_pixels
}

test "a file that's cut short or has a changed byte is refused" {
  var file = encode(picture.paint(2, 2, (x, y) => gray(u8(x + y))))
  at = each(0..file.size)
  expect decode(file[..at]) fails _
  file[at] ^= 0x10
  expect decode(file) fails _
}

test "any rows under any header are read or refused" (
  kind: Kind,
  bytes: List<u8>,
  shape: (u8, u8, u8),
  is_interlaced: Bool,
) {
  (width, height) = (1 + shape.0 % 10, 1 + shape.1 % 10)
  depth = kind.depths[shape.2 % kind.depths.size]
  size = Header { width, height, kind, depth, is_interlaced }.data_size() else panic("it's small")
  rows = List.filled_by(size, i => (bytes.get(i) else 0) % 6)
  file = file_of((width, height), depth, kind, rows, [("PLTE", bytes)], u8(Int(is_interlaced)))
  image = decode(file) catch :bad_pixels | :bad_palette { return }
  expect image.picture.width == width and image.picture.height == height
}
