import ./picture { black, gray }
import ./samples { opaque, source_of }

fn blank(width: Int, height: Int) -> Picture { picture.paint(width, height, (_, _) => black) }

test "one faint pixel protects its cell, and masks add up" {
  var art = source_of(blank(24, 16))
  art.protect(opaque(picture.paint(24, 16, (x, y) => gray(u8(Int(x == 15 and y == 8))))))
  expect art.is_protected == [false, false, false, false, true, false]
  art.protect(opaque(picture.paint(24, 16, (x, y) => gray(u8(Int(x == 16 and y == 7))))))
  expect art.is_protected == [false, false, true, false, true, false]
}

test "on a transparent layer, black paint is a mark and hidden color isn't" {
  var art = source_of(blank(16, 8))
  layer = picture.paint(16, 8, (x, _) => if x < 8 { picture.white } else { black })
  art.protect(Image { picture: layer, opacity: List.filled_by(128, pixel => u8(Int(pixel == 8))) })
  expect art.is_protected == [false, true]
}

test "a mask of another shape is refused" {
  var art = source_of(blank(16, 8))
  expect art.protect(opaque(blank(8, 16))) fails :mask_size(16, 8)
}

test "a cell is protected if any of its pixels is marked" (
  marks: List<(u16, Color, u8)>,
  is_layer: Bool,
) {
  var art = source_of(blank(40, 16)), mask = opaque(blank(40, 16)), expected = [false; 10]
  if is_layer { mask.opacity.fill(0) }
  for (place, color, level) in marks.first_items(6) {
    mask.picture.pixels[place % 640] = color
    if is_layer { mask.opacity[place % 640] = level }
  }

  for pixel, color in mask.picture.pixels {
    is_marked = if is_layer { mask.opacity[pixel] != 0 } else { color != black }
    if is_marked { expected[pixel / 320 * 5 + pixel % 40 / 8] = true }
  }

  art.protect(mask)
  expect art.is_protected == expected.list()
}
