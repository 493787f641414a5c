// The cells of the artist's pictures, and the best two colors for each.

import masks
import parallel
import cpu/simd512
import ./array
import ./demand { Demand }
import ./lines { Crossings }
import ./machine { Placement }
import ./picture { Color }
import ./shade { Shade }
import ./source { Source }
import ./stack { Stack, lanes }
import ./tile { Flip, Pose, Spot, Tile, side }

// `pattern` in `paper` and `ink` is how the cell would look with a tile of its own. That's exactly
// its pixels, unless it has extra colors.
pub data Cell {
  pixels: [Color; 64],
  paper: Color,
  ink: Color,
  typical: Color,  // The best color for it, if it can only have one.
  pattern: Tile,
  has_extra_colors: Bool,
  is_protected: Bool = false,
  is_odd: Bool = false,  // Odd and even cells alternate, like the squares of a chessboard.
  crossings: Crossings = Crossings {},
  columns: Int = 1,  // How many cells its picture has in a row.
}

// Returns a picture's cells, in rows from the top left.
pub fn cut(art: Source) -> List<Cell> {
  crossings = lines.crossings_in(art.picture)
  var cells = parallel.filled_by(art.is_protected.size, index => {
    (left, top) = art.corner_of(index)
    Cell {
      ..Cell.of(art.picture.cell_at(left, top)),
      is_protected: art.is_protected[index],
      is_odd: (left + top) / side % 2 == 1,
      crossings: crossings[index],
      columns: art.columns(),
    }
  })

  cells.parallel_chunks(16 * lanes, (_, edit part) => choose_colors(edit part))
  cells
}

// If the cell has extra colors, it has no pattern until `choose_colors`.
pub simd fn Cell.of(pixels: [Color; 64]) -> Cell {
  simd512.enable()

  paper = pixels[0]
  inked = ~spots_of(paper, pixels)
  ink = if inked == 0 { paper } else { pixels[masks.first_set_bit(inked)] }
  has_extra_colors = (inked & ~spots_of(ink, pixels)) != 0
  Cell { pixels, paper, ink, typical: paper, pattern: inked.reverse_bits(), has_extra_colors }
}

// The lowest bit is the first spot.
inline fn spots_of(color: Color, pixels: [Color; 64]) -> u64 {
  masks.bitmask_x64(spot => {
    (pixels[spot].red == color.red)
      & (pixels[spot].green == color.green)
      & (pixels[spot].blue == color.blue)
  })
}

pub fn choose_colors(edit cells: [Cell]) {
  var stacked = Stack.new()
  for first in 0..cells.size by lanes {
    edit batch = cells[first..min(first + lanes, cells.size)]
    stacked.load(array.filled_by(lane => batch[min(lane, batch.size - 1)].pixels))
    typical = stacked.typical_colors()
    for lane in 0..batch.size { batch[lane].typical = Color.of_packed(typical[lane]) }
    if not batch.any(one => one.has_extra_colors) { continue }
    split = stacked.split()
    for lane in 0..batch.size {
      edit one = batch[lane]
      if one.has_extra_colors {
        (one.paper, one.ink) =
          (Color.of_packed(split.papers[lane]), Color.of_packed(split.inks[lane]))
        one.pattern = split.pattern(lane)
      }
    }
  }
}

// A flat cell has one color, so it needs no tile of its own.
pub fn Cell.is_flat(self) -> Bool { @paper == @ink }

// The cell's demand in these colors. Wherever a line leaves the cell, it also asks for the same
// error as the neighbor has at the line's other end, so that the two still meet. `neighbor_error`
// gives that for each crossing in turn, by its number.
pub simd fn Cell.demand(
  self,
  paper: Color,
  ink: Color,
  line_weight: F32,
  neighbor_error: fn(Int) -> Shade,
) -> Demand {
  simd512.enable()

  (paper_shade, ink_shade) = (Shade.of(paper), Shade.of(ink))
  var wanted = Demand.of(@pixels, paper_shade, ink_shade, lines.stub_share * line_weight), next = 0
  @crossings.each((_, crossing) => {
    target = Shade.of(@pixels[crossing.spot]).plus(neighbor_error(next))
    wanted.insist(crossing.spot, target, paper_shade, ink_shade, line_weight)
    next += 1
  })

  wanted.scale(@prominence())
  wanted
}

// The same error shows more in a sparse cell, such as a thin line or a star, than in a busy one.
pub fn Cell.prominence(self) -> F32 {
  rarer_pixels = min(@pattern.count_ones(), (~@pattern).count_ones())
  36.0 / F32(4 + rarer_pixels)
}

// How a placement changes one of the cell's pixels.
pub fn Cell.error_at(self, placed: Placement, tiles: [Tile], spot: Spot) -> Shade {
  Shade.of(placed.color_at(tiles, spot)).minus(Shade.of(@pixels[spot]))
}

// Shows a tile in this cell's two colors.
pub fn Cell.place(self, index: u8, pose: Pose) -> Placement {
  (paper, ink) = if pose.is_inverted { (@ink, @paper) } else { (@paper, @ink) }
  Placement { tile: index, flip: pose.flip, paper, ink }
}

// Shows the cell in one color, for which any tile will do.
pub fn Cell.place_flat(self) -> Placement {
  Placement { tile: 0, flip: Flip {}, paper: @typical, ink: @typical }
}
