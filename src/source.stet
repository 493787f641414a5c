// The artist's pictures, and the cells that are marked as having to survive.

import ./picture { Picture }
import ./png { Image }
import ./tile { Spot, side }

// `is_protected` has an item for each cell, in rows from the top left.
pub data Source { picture: Picture, is_protected: List<Bool> }
  where picture.width % side == 0 and picture.height % side == 0,
    is_protected.size == (picture.width / side) * (picture.height / side)

pub type Problem =
  | partial_cells(width: Int, height: Int)
  | transparent(x: Int, y: Int)
  | mask_size(width: Int, height: Int)

pub fn Problem.message(self) -> Text {
  match self {
    :partial_cells(width, height) =>
      "it's {width}x{height}, but both sides have to be multiples of {side}"
    :transparent(x, y) => "the pixel at {x},{y} is transparent, which the machine can't show"
    :mask_size(width, height) => "a mask has to be the size of its picture, {width}x{height}"
  }
}

pub fn Source.of(take image: Image) -> Source {
  (width, height) = (image.picture.width, image.picture.height)
  if width % side != 0 or height % side != 0 { fail Problem.partial_cells(width, height) }
  if image.opacity.find_where(level => level != 255) is some(at) {
    fail Problem.transparent(at % width, at / width)
  }

  Source {
    picture: image.picture,
    is_protected: List.filled((width / side) * (height / side), false),
  }
}

pub fn Source.columns(self) -> Int { @picture.width / side }

pub fn Source.rows(self) -> Int { @picture.height / side }

// Returns the x and y of a cell's top left pixel.
pub fn Source.corner_of(self, cell: Int) -> (Int, Int) {
  (cell % @columns() * side, cell / @columns() * side)
}

pub fn Source.pixel_of(self, cell: Int, spot: Spot) -> Int {
  (left, top) = @corner_of(cell)
  (top + spot / side) * @picture.width + left + spot % side
}

// Returns the number of the cell that has the pixel with this number.
pub fn Source.cell_of(self, pixel: Int) -> Int {
  pixel / @picture.width / side * @columns() + pixel % @picture.width / side
}

// Protects each cell in which the mask has a mark. On a transparent layer, that's anything that
// was painted, even in black. In any other mask, it's whatever isn't black.
pub fn Source.protect(edit self, mask: Image) {
  if mask.picture.width != @picture.width or mask.picture.height != @picture.height {
    fail Problem.mask_size(@picture.width, @picture.height)
  }

  is_layer = mask.opacity.any(level => level != 255)
  for pixel, color in mask.picture.pixels {
    is_marked = if is_layer { mask.opacity[pixel] != 0 } else { color != picture.black }
    if is_marked { @is_protected[@cell_of(pixel)] = true }
  }
}
