// The cells of the artist's pictures, and the best two colors for each.

import masks
import cpu/simd512
import ./demand { Demand }
import ./lines { Crossings }
import ./machine { Placement }
import ./picture { Pixels, Color }
import ./shade { Shade }
import ./stack { Stack, lanes }
import ./tile { Flip, Pose, Tile }

// `pattern` in `paper` and `ink` is how the cell would look with a tile of its own. That's exactly
// its pixels, unless it has extra colors.
pub data Cell {
  pattern: Tile,
  paper: Color,
  ink: Color,
  typical: Color,  // The best color for it, if it can only have one.
  has_extra_colors: Bool,
  is_protected: Bool = false,
  crossings: Crossings = Crossings {},
}

pub spec fn has_three_colors(pixels: Pixels) -> Bool {
  any a in 0..64 {
    any b in 0..64 {
      pixels[a] != pixels[0] and pixels[b] != pixels[0] and pixels[a] != pixels[b]
    }
  }
}

// The cell's pattern and colors give exactly these pixels, unless there are more than two colors.
// It's only flat if they're all the same.
pub spec fn Cell.is_cut_from(self, pixels: Pixels) -> Bool {
  if @has_extra_colors { return has_three_colors(pixels) }
  (every spot in 0..64 {
    pixels[spot] == if tile.has_ink(@pattern, spot) { @ink } else { @paper }
  })
    and pixels[0] == @paper
    and if @paper == @ink { @typical == @paper } else { pixels.has(@ink) }
}

// If the cell has extra colors, its pattern and colors mean nothing until `choose_colors`.
pub inline fn Cell.of(pixels: Pixels) -> Cell {
  claim result.is_cut_from(pixels)

  paper = pixels[0]
  inked = ~spots_of(paper, pixels)
  ink = if inked == 0 { paper } else { pixels[masks.first_set_bit(inked)] }
  has_extra_colors = (inked & ~spots_of(ink, pixels)) != 0
  Cell { pattern: inked.reverse_bits(), paper, ink, typical: paper, has_extra_colors }
}

// The lowest bit is the first spot.
inline fn spots_of(color: Color, pixels: Pixels) -> u64 {
  claim every spot in 0..64 { has_bit(result, spot) == (pixels[spot] == color) }

  masks.bitmask_x64(spot => {
    pixel = pixels[spot]
    (pixel.red == color.red) & (pixel.green == color.green) & (pixel.blue == color.blue)
  })
}

// The two are the same, but for what's a matter of taste.
pub spec fn Cell.is_recoloring_of(self, cut: Cell) -> Bool {
  if cut.has_extra_colors {
    self == Cell { ..cut, pattern: @pattern, paper: @paper, ink: @ink, typical: @typical }
  } else if cut.paper == cut.ink {
    self == cut
  } else {
    self == Cell { ..cut, typical: @typical }
  }
}

// `pixels_of` is given a cell and its position.
pub fn choose_colors(edit cells: [Cell], pixels_of: fn(Cell, Int) -> Pixels) {
  claim every i in 0..cells.size { cells[i].is_recoloring_of((old cells)[i]) }

  var stacked = Stack.new(), pixels = [[picture.black; 64]; lanes]
  for first in 0..cells.size by lanes {
    edit batch = cells[first..min(first + lanes, cells.size)]
    for lane in 0..lanes {
      member = min(lane, batch.size - 1)
      pixels[lane] = pixels_of(batch[member], first + member)
    }

    stacked.load(pixels)
    typical = stacked.typical_colors()
    for lane in 0..batch.size {
      edit one = batch[lane]
      if one.has_extra_colors or not one.is_flat() { one.typical = Color.of_packed(typical[lane]) }
    }

    if not batch.any(one => one.has_extra_colors) { continue }
    split = stacked.split()
    for lane in 0..batch.size {
      edit one = batch[lane]
      if one.has_extra_colors {
        one.pattern = split.pattern(lane)
        one.paper = Color.of_packed(split.papers[lane])
        one.ink = Color.of_packed(split.inks[lane])
      }
    }
  }
}

// A flat cell has one color, so it needs no tile of its own.
pub fn Cell.is_flat(self) -> Bool { @paper == @ink }

// The cell's demand in these colors. Wherever a line leaves the cell, it also asks for the same
// error as the neighbor has at the line's other end, so that the two still meet. `neighbor_errors`
// has that for each crossing in turn.
pub simd fn Cell.demand(
  self,
  pixels: Pixels,
  paper: Color,
  ink: Color,
  line_weight: F32,
  neighbor_errors: [Shade] = as_painted,
) -> Demand {
  simd512.enable()

  (paper_shade, ink_shade) = (Shade.of(paper), Shade.of(ink))
  var wanted = Demand.of(pixels, paper_shade, ink_shade, lines.stub_share * line_weight), next = 0
  @crossings.each((_, crossing) => {
    target = Shade.of(pixels[crossing.spot]).plus(neighbor_errors[next])
    wanted.insist(crossing.spot, target, paper_shade, ink_shade, line_weight)
    next += 1
  })

  wanted.scale(@prominence())
  wanted
}

// The errors of neighbors whose lines stay where they are.
pub const as_painted = [Shade {}; 4 * tile.side]

// The same error shows more in a sparse cell, such as a thin line or a star, than in a busy one.
pub fn Cell.prominence(self) -> F32 {
  rarer_pixels = min(@pattern.count_ones(), (~@pattern).count_ones())
  36.0 / F32(4 + rarer_pixels)
}

// The cell has one color, or it has two and one of the tiles has its shape.
pub spec fn Cell.is_served_by(self, tiles: [Tile]) -> Bool {
  not @has_extra_colors
    and (@paper == @ink or any one in tiles { tile.shape_of(one) == tile.shape_of(@pattern) })
}

// A tile in the pose of a cell's pattern draws that cell.
pub proof fn own_pattern_is_exact(
  cell: Cell,
  pixels: Pixels,
  tiles: [Tile],
  index: u8,
  pose: Pose,
) {
  require cell.is_cut_from(pixels), not cell.has_extra_colors
  require index < tiles.size, pose.apply(tiles[index]) == cell.pattern
  claim cell.place(index, pose).draws(tiles, pixels)

  flipped = pose.flip.apply(tiles[index])
  prove every spot in 0..64 { tile.has_ink(~flipped, spot) != tile.has_ink(flipped, spot) } by bits
}

// Nothing else does.
pub proof fn only_own_shape_is_exact(cell: Cell, pixels: Pixels, tiles: [Tile], placed: Placement) {
  require cell.is_cut_from(pixels), placed.draws(tiles, pixels)
  claim cell.is_served_by(tiles)

  prove every spot in 0..64 { pixels[spot] == placed.paper or pixels[spot] == placed.ink }

  if cell.paper != cell.ink {
    pose = Pose { flip: placed.flip, is_inverted: placed.paper != cell.paper }
    flipped = placed.flip.apply(tiles[placed.tile])
    prove every spot in 0..64 {
      pixels[spot] == if tile.has_ink(flipped, spot) { placed.ink } else { placed.paper }
    }

    prove every spot in 0..64 {
      tile.has_ink(~flipped, spot) != tile.has_ink(flipped, spot)
    } by bits

    tile.same_ink_is_one_tile(pose.apply(tiles[placed.tile]), cell.pattern)
    tile.poses_count_as_one(tiles[placed.tile], pose)
  }
}

// Shows a tile in this cell's two colors.
pub fn Cell.place(self, index: u8, pose: Pose) -> Placement {
  (paper, ink) = if pose.is_inverted { (@ink, @paper) } else { (@paper, @ink) }
  Placement { tile: index, flip: pose.flip, paper, ink }
}

// Shows the cell in one color, for which any tile will do.
pub fn Cell.place_flat(self) -> Placement {
  Placement { tile: 0, flip: Flip {}, paper: @typical, ink: @typical }
}
