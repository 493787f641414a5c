// The artist's pictures, and the cells that are marked as having to survive.

import ./picture { Color, Picture, Pixels }
import ./png { Image }
import ./tile { side }

// `is_protected` has an item for each cell, in rows from the top left.
pub data Source { picture: Picture, is_protected: List<Bool> }
  where picture.width % side == 0 and picture.height % side == 0,
    is_protected.size == (picture.width / side) * (picture.height / side)

pub type Problem =
  | partial_cells(width: Int, height: Int)
  | transparent(x: Int, y: Int)
  | mask_size(width: Int, height: Int)

pub fn Problem.message(self) -> Text {
  match self {
    :partial_cells(width, height) =>
      "it's {width}x{height}, but both sides have to be multiples of {side}"
    :transparent(x, y) => "the pixel at {x},{y} is transparent, which the machine can't show"
    :mask_size(width, height) => "a mask has to be the size of its picture, {width}x{height}"
  }
}

pub fn Source.of(take image: Image) -> Source {
  claim if succeeds {
    result.picture == image.picture and not result.is_protected.has(true)
  }

  claim succeeds
    == (image.picture.width % 8 == 0
      and image.picture.height % 8 == 0
      and every level in image.opacity { level == 255 })

  (width, height) = (image.picture.width, image.picture.height)
  if width % side != 0 or height % side != 0 { fail Problem.partial_cells(width, height) }
  if image.opacity.find_where(level => level != 255) is some(at) {
    fail Problem.transparent(at % width, at / width)
  }

  Source {
    picture: image.picture,
    is_protected: List.filled((width / side) * (height / side), false),
  }
}

pub fn Source.columns(self) -> Int {
  claim 8 * result == @picture.width

  @picture.width / side
}

pub fn Source.rows(self) -> Int {
  claim 8 * result == @picture.height

  @picture.height / side
}

// On a transparent layer, a mark is anything that was painted, even in black. In any other mask,
// it's whatever isn't black.
pub spec fn is_marked(mask: Image, x: Int, y: Int) -> Bool {
  if mask.opacity.all(level => level == 255) { return mask.picture.pixel(x, y) != picture.black }
  (mask.opacity.get(y * mask.picture.width + x) else 0) != 0
}

// One of the eight pixels that a column of cells has in row y is marked.
spec fn marks_row(mask: Image, column: Int, y: Int) -> Bool {
  any x in 8 * column..8 * column + 8 { is_marked(mask, x, y) }
}

// The cell has a mark in one of the rows of pixels above `end`.
spec fn marks_cell_above(mask: Image, column: Int, row: Int, end: Int) -> Bool {
  any y in 8 * row..min(8 * row + 8, end) { marks_row(mask, column, y) }
}

pub spec fn marks_cell(mask: Image, cell: Int) -> Bool {
  columns = max(mask.picture.width / 8, 1)
  any y in 8 * (cell / columns)..8 * (cell / columns) + 8 { marks_row(mask, cell % columns, y) }
}

// Each cell in which the mask has a mark is protected.
pub spec fn Source.has_marks_of(self, mask: Image) -> Bool {
  every cell, is_protected in @is_protected {
    if marks_cell(mask, cell) { is_protected }
  }
}

// Protects each cell in which the mask has a mark, and no other.
pub fn Source.protect(edit self, mask: Image) {
  claim @picture == old @picture
  claim succeeds
    == (mask.picture.width == @picture.width and mask.picture.height == @picture.height)
  claim if succeeds {
    every cell in 0..@is_protected.size {
      @is_protected[cell] == ((old @is_protected)[cell] or marks_cell(mask, cell))
    }
  }

  if mask.picture.width != @picture.width or mask.picture.height != @picture.height {
    fail Problem.mask_size(@picture.width, @picture.height)
  }

  is_layer = least_of(mask.opacity) != 255
  (width, columns) = (@picture.width, @columns())
  var marks = List.filled(width, u8(0))
  for y in 0..@picture.height {
    invariant every cell in 0..@is_protected.size {
      @is_protected[cell]
        == ((old @is_protected)[cell] or marks_cell_above(mask, cell % columns, cell / columns, y))
    }

    if is_layer {
      marks.copy_from(mask.opacity.chunk(y, width))
    } else {
      mark_colors(mask.picture.pixels.chunk(y, width), edit marks)
    }

    prove every x in 0..width { (marks[x] != 0) == is_marked(mask, x, y) }
    protect_marked(marks, edit @is_protected.chunk(y / side, columns))
  }
}

// `marks` is one row of pixels, and `is_protected` is the row of cells that it's in.
inline fn protect_marked(marks: [u8], edit is_protected: [Bool]) {
  require marks.size == side * is_protected.size
  claim every column in 0..is_protected.size {
    is_protected[column]
      == ((old is_protected)[column] or any x in 8 * column..8 * column + 8 { marks[x] != 0 })
  }

  for column in 0..is_protected.size {
    if marks.load_le64(side * column) != 0 { is_protected[column] = true }
  }
}

simd fn least_of(levels: [u8]) -> u8 {
  claim (result == 255) == levels.all(level => level == 255)

  var least = u8(255)
  for level in levels { least = min(least, level) }
  least
}

// A mark is zero only for black.
simd fn mark_colors(pixels: [Color], edit marks: [u8]) {
  require marks.size == pixels.size
  claim every x in 0..pixels.size { (marks[x] == 0) == (pixels[x] == picture.black) }

  for x in 0..pixels.size { marks[x] = pixels[x].red | pixels[x].green | pixels[x].blue }
}

// The pixels of a cell, which are numbered in rows from the top left.
pub spec fn Source.pixels_of(self, cell: Int) -> Pixels {
  opaque

  claim every spot in 0..64 {
    result[spot]
      == @picture.pixel(8 * (cell % @columns()) + spot % 8, 8 * (cell / @columns()) + spot / 8)
  }

  var pixels = [picture.black; 64]
  for spot in 0..64 {
    pixels[spot] =
      @picture.pixel(8 * (cell % @columns()) + spot % 8, 8 * (cell / @columns()) + spot / 8)
  }

  pixels
}

// The number of the cell that a pixel is in.
pub spec fn Source.cell_of(self, x: Int, y: Int) -> Int { y / 8 * @columns() + x / 8 }

pub proof fn pixel_is_in_its_cell(art: Source, x: Size, y: Size) {
  require x < art.picture.width, y < art.picture.height
  claim 0 <= art.cell_of(x, y) < art.is_protected.size
  claim art.pixels_of(art.cell_of(x, y))[tile.spot_at(x, y)] == art.picture.pixel(x, y)
}
