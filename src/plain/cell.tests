import ../array
import ./demand { Demand }
import ./lines { Crossing }
import ../machine { Placement }
import ../picture { Color }
import ../shade { Shade }
import ../source { Source }
import ../tile { Flip, Pose, Spot, Tile, bit_for, has_ink, side }

pub data Cell {
  pixels: [Color; 64],
  paper: Color,
  ink: Color,
  pattern: Tile,
  has_extra_colors: Bool,
  is_protected: Bool = false,
  is_odd: Bool = false,  // Odd and even cells alternate, like the squares of a chessboard.
  crossings: List<Crossing> = [],
}

pub fn cut(art: Source) -> List<Cell> {
  List.filled_by(art.is_protected.size, index => {
    (left, top) = corner_of(art, index)
    pixels: [Color; 64] =
      array.filled_by(spot => art.picture.at(left + spot % side, top + spot / side))
    Cell {
      ..Cell.of(pixels),
      is_protected: art.is_protected[index],
      is_odd: (left + top) / side % 2 == 1,
      crossings: lines.crossings_at(art.picture, left, top),
    }
  })
}

pub fn Cell.of(pixels: [Color; 64]) -> Cell {
  paper = pixels[0]
  ink = pixels.first_where(color => color != paper) else paper
  if pixels.any(color => color != paper and color != ink) { return reduce_colors(pixels) }
  pattern = pattern_where(spot => pixels[spot] != paper)
  Cell { pixels, paper, ink, pattern, has_extra_colors: false }
}

pub fn Cell.is_flat(self) -> Bool { @paper == @ink }

pub fn Cell.shades(self) -> [Shade; 64] { array.map(@pixels, color => Shade.of(color)) }

pub fn Cell.demand(
  self,
  paper: Color,
  ink: Color,
  line_weight: F32,
  neighbor_error: fn(Crossing) -> Shade,
) -> Demand {
  shades = @shades()
  (paper_shade, ink_shade) = (Shade.of(paper), Shade.of(ink))
  var wanted = Demand.of(shades, paper_shade, ink_shade)
  for spot in lines.edge_spots {
    wanted.insist(spot, shades[spot], paper_shade, ink_shade, lines.stub_share * line_weight)
  }

  for crossing in @crossings {
    target = shades[crossing.spot].plus(neighbor_error(crossing))
    wanted.insist(crossing.spot, target, paper_shade, ink_shade, line_weight)
  }

  wanted.scale(@prominence())
  wanted
}

pub fn Cell.prominence(self) -> F32 {
  rarer_pixels = min(@pattern.count_ones(), (~@pattern).count_ones())
  36.0 / F32(4 + rarer_pixels)
}

pub fn Cell.error_at(self, placed: Placement, tiles: [Tile], spot: Spot) -> Shade {
  Shade.of(placed.color_at(tiles, spot)).minus(Shade.of(@pixels[spot]))
}

pub fn Cell.place(self, index: u8, pose: Pose) -> Placement {
  (paper, ink) = if pose.is_inverted { (@ink, @paper) } else { (@paper, @ink) }
  Placement { tile: index, flip: pose.flip, paper, ink }
}

pub fn Cell.place_flat(self) -> Placement {
  color = if @is_flat() { @paper } else { @pixels[most_typical(@shades(), every_spot)] }
  Placement { tile: 0, flip: Flip {}, paper: color, ink: color }
}

pub fn Cell.recolor(self, placed: Placement, tiles: [Tile]) -> Placement {
  pattern = placed.pattern(tiles)
  if pattern == 0 or pattern == every_spot { return @place_flat() }
  shades = @shades()
  Placement {
    ..placed,
    paper: @pixels[most_typical(shades, ~pattern)],
    ink: @pixels[most_typical(shades, pattern)],
  }
}

fn pattern_where(is_ink: fn(Int) -> Bool) -> Tile {
  var pattern: Tile = 0
  for spot in 0..64 {
    pattern |= if is_ink(spot) { bit_for(spot) } else { 0 }
  }

  pattern
}

const every_spot = u64.max_value()
const clustering_rounds = 3

fn reduce_colors(pixels: [Color; 64]) -> Cell {
  shades = array.map(pixels, color => Shade.of(color))
  var paper = farthest_from(mean(shades, every_spot), shades)
  var ink = farthest_from(shades[paper], shades)
  var pattern = nearer_to_ink(shades, paper, ink)
  for _ in 0..clustering_rounds {
    (paper, ink) = (most_typical(shades, ~pattern), most_typical(shades, pattern))
    previous = replace(edit pattern, nearer_to_ink(shades, paper, ink))
    if pattern == previous { break }
  }

  Cell { pixels, paper: pixels[paper], ink: pixels[ink], pattern, has_extra_colors: true }
}

fn nearer_to_ink(shades: [Shade; 64], paper: Int, ink: Int) -> Tile {
  pattern_where(
    spot => shades[spot].squared_distance(shades[ink])
      < shades[spot].squared_distance(shades[paper])
  )
}

fn farthest_from(origin: Shade, shades: [Shade; 64]) -> Int {
  shades.find_max_by(other => other.squared_distance(origin)) else panic("a cell has pixels")
}

fn mean(shades: [Shade; 64], spots: Tile) -> Shade {
  require spots != 0

  var total = Shade {}
  for spot in 0..64 {
    total = total.plus(shades[spot].times(F32(Int(has_ink(spots, spot)))))
  }

  total.times(1.0 / F32(spots.count_ones()))
}

fn most_typical(shades: [Shade; 64], spots: Tile) -> Int {
  average = mean(shades, spots)
  var best = 0, least = F32.infinity()
  for spot in 0..64 {
    distance = if has_ink(spots, spot) { shades[spot].squared_distance(average) } else { least }
    if distance < least { (best, least) = (spot, distance) }
  }

  best
}

pub fn corner_of(art: Source, cell: Int) -> (Int, Int) {
  (cell % art.columns() * side, cell / art.columns() * side)
}
