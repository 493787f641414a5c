// Eight-by-eight patterns of ink and paper, and the ways that the machine can show one.

must not panic

pub const side = 8

// A pixel's place in a tile or a cell, counted along the rows from the top left.
pub type Spot = Int where 0 <= it < 64

// Returns the spot of a picture's pixel within its cell.
pub fn spot_at(x: Size, y: Size) -> Spot { y % side * side + x % side }

pub const edge_spots =
  List.filled_by(64, spot => spot).filter(spot => spot % side is 0 | 7 or spot / side is 0 | 7)

// A set bit is ink, and a clear one is paper. The highest bit is the top left pixel.
pub type Tile = u64

pub fn bit_for(spot: Spot) -> Tile { u64(1) << (63 - spot) }

pub fn has_ink(tile: Tile, spot: Spot) -> Bool { (tile & bit_for(spot)) != 0 }

pub data Flip { horizontal: Bool = false, vertical: Bool = false }

// Returns the spot whose pixel the flip moves to `spot`. That's also where it moves `spot`.
pub fn Flip.source_of(self, spot: Spot) -> Spot {
  claim result % side == if @horizontal { 7 - spot % side } else { spot % side }
  claim result / side == if @vertical { 7 - spot / side } else { spot / side }

  spot ^ (if @horizontal { 7 } else { 0 }) ^ (if @vertical { 56 } else { 0 })
}

fn mirror(tile: Tile) -> Tile { tile.reverse_bits().swap_bytes() }

fn turn_over(tile: Tile) -> Tile { tile.swap_bytes() }

pub fn Flip.apply(self, tile: Tile) -> Tile {
  claim every spot in 0..64 { has_ink(result, spot) == has_ink(tile, @source_of(spot)) } by bits

  mirrored = if @horizontal { mirror(tile) } else { tile }
  if @vertical { turn_over(mirrored) } else { mirrored }
}

// One of the eight ways to show a tile. The machine inverts one by swapping the cell's colors.
pub data Pose { flip: Flip = Flip {}, is_inverted: Bool = false }

pub const flips = [
  Flip {},
  Flip { horizontal: true },
  Flip { vertical: true },
  Flip { horizontal: true, vertical: true },
]

pub const poses: List<Pose> =
  flips.flat_map(flip => [Pose { flip }, Pose { flip, is_inverted: true }])

pub fn Pose.apply(self, tile: Tile) -> Tile {
  flipped = @flip.apply(tile)
  if @is_inverted { ~flipped } else { flipped }
}

// Returns the tile that stands for all the poses of this one.
pub fn canonical(tile: Tile) -> Tile {
  var least = tile
  for flip in flips {
    flipped = flip.apply(tile)
    least = min(least, min(flipped, ~flipped))
  }

  least
}

// Returns a pose in which `tile` looks like `pattern`, if there is one.
pub fn find_pose(tile: Tile, pattern: Tile) -> Pose? {
  claim if result is some(pose) { pose.apply(tile) == pattern }

  poses.first_where(pose => pose.apply(tile) == pattern)
}
