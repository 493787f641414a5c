// The artist's pictures, and the cells that are marked as having to survive.

import ./picture { Color, Picture }
import ./png { Image }
import ./tile { side }

// `is_protected` has an item for each cell, in rows from the top left.
pub data Source { picture: Picture, is_protected: List<Bool> }
  where picture.width % side == 0 and picture.height % side == 0,
    is_protected.size == (picture.width / side) * (picture.height / side)

pub type Problem =
  | partial_cells(width: Int, height: Int)
  | transparent(x: Int, y: Int)
  | mask_size(width: Int, height: Int)

pub fn Problem.message(self) -> Text {
  match self {
    :partial_cells(width, height) =>
      "it's {width}x{height}, but both sides have to be multiples of {side}"
    :transparent(x, y) => "the pixel at {x},{y} is transparent, which the machine can't show"
    :mask_size(width, height) => "a mask has to be the size of its picture, {width}x{height}"
  }
}

pub fn Source.of(take image: Image) -> Source {
  (width, height) = (image.picture.width, image.picture.height)
  if width % side != 0 or height % side != 0 { fail Problem.partial_cells(width, height) }
  if image.opacity.find_where(level => level != 255) is some(at) {
    fail Problem.transparent(at % width, at / width)
  }

  Source {
    picture: image.picture,
    is_protected: List.filled((width / side) * (height / side), false),
  }
}

pub fn Source.columns(self) -> Int { @picture.width / side }

pub fn Source.rows(self) -> Int { @picture.height / side }

// Protects each cell in which the mask has a mark. On a transparent layer, that's anything that
// was painted, even in black. In any other mask, it's whatever isn't black.
pub fn Source.protect(edit self, mask: Image) {
  if mask.picture.width != @picture.width or mask.picture.height != @picture.height {
    fail Problem.mask_size(@picture.width, @picture.height)
  }

  is_layer = least_of(mask.opacity) != 255
  width = @picture.width
  var marks = List.filled(width, u8(0))
  for y in 0..@picture.height {
    if is_layer {
      marks.copy_from(mask.opacity.chunk(y, width))
    } else {
      mark_colors(mask.picture.pixels.chunk(y, width), edit marks)
    }

    for column in 0..@columns() {
      if marks.load_le64(side * column) != 0 {
        @is_protected[y / side * @columns() + column] = true
      }
    }
  }
}

simd fn least_of(levels: [u8]) -> u8 {
  var least = u8(255)
  for level in levels { least = min(least, level) }
  least
}

// A mark is zero only for black.
simd fn mark_colors(pixels: [Color], edit marks: [u8]) {
  require marks.size == pixels.size

  for x in 0..pixels.size { marks[x] = pixels[x].red | pixels[x].green | pixels[x].blue }
}
