// Eight-by-eight patterns of ink and paper, and the ways that the machine can show one.

must not panic

part proofs/tile

pub const side = 8

// A pixel's place in a tile or a cell, counted along the rows from the top left.
pub type Spot = Int where 0 <= it < 64

// Returns the spot of a picture's pixel within its cell.
pub fn spot_at(x: Size, y: Size) -> Spot {
  claim result % 8 == x % 8 and result / 8 == y % 8

  y % side * side + x % side
}

pub const edge_spots =
  List.filled_by(64, spot => spot).filter(spot => spot % side is 0 | 7 or spot / side is 0 | 7)

// A set bit is ink, and a clear one is paper. The highest bit is the top left pixel.
pub type Tile = u64

pub fn bit_for(spot: Spot) -> Tile { u64(1) << (63 - spot) }

pub fn has_ink(tile: Tile, spot: Spot) -> Bool { (tile & bit_for(spot)) != 0 }

// A tile is a byte for each row, top row first, and a row's highest bit is its leftmost pixel.
pub proof fn ink_is_laid_out_in_rows(tile: Tile, spot: Spot) {
  claim has_ink(tile, spot) == ((tile.be_bytes()[spot / 8] >> (7 - spot % 8)) % 2 == 1)
}

pub data Flip { horizontal: Bool = false, vertical: Bool = false }

// Returns the spot whose pixel the flip moves to `spot`. That's also where it moves `spot`.
pub fn Flip.source_of(self, spot: Spot) -> Spot {
  claim result % side == if @horizontal { 7 - spot % side } else { spot % side }
  claim result / side == if @vertical { 7 - spot / side } else { spot / side }

  spot ^ (if @horizontal { 7 } else { 0 }) ^ (if @vertical { 56 } else { 0 })
}

fn mirror(tile: Tile) -> Tile {
  claim result == mirrored(tile)

  tile.reverse_bits().swap_bytes()
}

fn turn_over(tile: Tile) -> Tile {
  claim result == turned(tile)

  tile.swap_bytes()
}

pub fn Flip.apply(self, tile: Tile) -> Tile {
  claim every spot in 0..64 { has_ink(result, spot) == has_ink(tile, @source_of(spot)) } by bits

  across = if @horizontal { mirror(tile) } else { tile }
  if @vertical { turn_over(across) } else { across }
}

// One of the eight ways to show a tile. The machine inverts one by swapping the cell's colors.
pub data Pose { flip: Flip = Flip {}, is_inverted: Bool = false }

pub const flips = [
  Flip {},
  Flip { horizontal: true },
  Flip { vertical: true },
  Flip { horizontal: true, vertical: true },
]

pub const poses: List<Pose> =
  flips.flat_map(flip => [Pose { flip }, Pose { flip, is_inverted: true }])

pub fn Pose.apply(self, tile: Tile) -> Tile {
  flipped = @flip.apply(tile)
  if @is_inverted { ~flipped } else { flipped }
}

// One of the eight poses of `tile` looks like `pattern`.
pub spec fn can_show(tile: Tile, pattern: Tile) -> Bool {
  any pose: Pose { pose.apply(tile) == pattern }
}

// Returns the tile that stands for all the poses of this one.
pub fn canonical(tile: Tile) -> Tile {
  claim result == shape_of(tile)

  across = mirror(tile)
  min(
    min(lesser_way(tile), lesser_way(across)),
    min(lesser_way(turn_over(tile)), lesser_way(turn_over(across))),
  )
}

fn lesser_way(tile: Tile) -> Tile { min(tile, ~tile) }

// The least of a tile's eight poses.
pub spec fn shape_of(tile: Tile) -> Tile {
  opaque
  least_of(tile, mirrored(tile), turned(tile), turned(mirrored(tile)))
}

// Returns a pose in which `tile` looks like `pattern`, if there is one.
pub fn find_pose(tile: Tile, pattern: Tile) -> Pose? {
  claim if result is some(pose) { pose.apply(tile) == pattern }
  claim if shape_of(tile) == shape_of(pattern) { result is not none }

  proof if shape_of(tile) == shape_of(pattern) { one_shape_has_a_pose(tile, pattern) }
  poses.first_where(pose => pose.apply(tile) == pattern)
}

// All the poses of a pattern count as one tile.
pub proof fn poses_count_as_one(tile: Tile, pose: Pose) {
  claim shape_of(pose.apply(tile)) == shape_of(tile)

  first = if pose.flip.horizontal { mirrored(tile) } else { tile }
  second = if pose.flip.vertical { turned(first) } else { first }
  third = if pose.is_inverted { inverted(second) } else { second }
  each_step_keeps_shape(tile)
  each_step_keeps_shape(first)
  each_step_keeps_shape(second)
  prove pose.apply(tile) == third
}

pub proof fn shape_has_its_own_shape(tile: Tile) {
  claim shape_of(shape_of(tile)) == shape_of(tile)

  shape_is_a_pose(tile)
  if poses.first_where(pose => pose.apply(tile) == shape_of(tile)) is some(pose) {
    poses_count_as_one(tile, pose)
  }
}

pub proof fn same_ink_is_one_tile(a: Tile, b: Tile) {
  require every spot in 0..64 { has_ink(a, spot) == has_ink(b, spot) }
  claim a == b by bits
}
