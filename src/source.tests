import ./picture { black, gray }
import ./samples { opaque, source_of }

fn blank(width: Int, height: Int) -> Picture { picture.paint(width, height, (_, _) => black) }

test "one faint pixel protects its cell, and masks add up" {
  var art = source_of(blank(24, 16))
  art.protect(opaque(picture.paint(24, 16, (x, y) => gray(u8(Int(x == 15 and y == 8))))))
  expect art.is_protected == [false, false, false, false, true, false]
  art.protect(opaque(picture.paint(24, 16, (x, y) => gray(u8(Int(x == 16 and y == 7))))))
  expect art.is_protected == [false, false, true, false, true, false]
}

test "on a transparent layer, black paint is a mark and hidden color isn't" {
  var art = source_of(blank(16, 8))
  layer = picture.paint(16, 8, (x, _) => if x < 8 { picture.white } else { black })
  art.protect(Image { picture: layer, opacity: List.filled_by(128, pixel => u8(Int(pixel == 8))) })
  expect art.is_protected == [false, true]
}

test "a mask of another shape is refused" {
  var art = source_of(blank(16, 8))
  expect art.protect(opaque(blank(8, 16))) fails :mask_size(16, 8)
}
