// Why two tiles have the same shape exactly if one is a pose of the other.

part of tile

// These hide the bits, so that the lemmas below only have to match names.
spec fn mirrored(tile: Tile) -> Tile {
  opaque
  tile.reverse_bits().swap_bytes()
}

spec fn turned(tile: Tile) -> Tile {
  opaque
  tile.swap_bytes()
}

spec fn inverted(tile: Tile) -> Tile {
  opaque
  ~tile
}

spec fn least_of(a: Tile, b: Tile, c: Tile, d: Tile) -> Tile {
  opaque
  min(min(lesser_way(a), lesser_way(b)), min(lesser_way(c), lesser_way(d)))
}

proof fn flips_commute(tile: Tile) {
  claim mirrored(mirrored(tile)) == tile by bits
  claim turned(turned(tile)) == tile by bits
  claim mirrored(turned(tile)) == turned(mirrored(tile)) by bits
  claim mirrored(inverted(tile)) == inverted(mirrored(tile)) by bits
  claim turned(inverted(tile)) == inverted(turned(tile)) by bits
}

proof fn order_is_ignored(a: Tile, b: Tile, c: Tile, d: Tile) {
  claim least_of(b, a, d, c) == least_of(a, b, c, d)
  claim least_of(c, d, a, b) == least_of(a, b, c, d)
  claim least_of(inverted(a), inverted(b), inverted(c), inverted(d)) == least_of(a, b, c, d)
}

proof fn shape_is_least(tile: Tile) {
  claim shape_of(tile) == least_of(tile, mirrored(tile), turned(tile), turned(mirrored(tile)))
}

proof fn each_step_keeps_shape(tile: Tile) {
  claim shape_of(mirrored(tile)) == shape_of(tile)
  claim shape_of(turned(tile)) == shape_of(tile)
  claim shape_of(inverted(tile)) == shape_of(tile)

  flips_commute(tile)
  flips_commute(mirrored(tile))
  shape_is_least(tile)
  shape_is_least(mirrored(tile))
  shape_is_least(turned(tile))
  order_is_ignored(tile, mirrored(tile), turned(tile), turned(mirrored(tile)))
}

spec fn Pose.then(self, next: Pose) -> Pose {
  Pose {
    flip: Flip {
      horizontal: @flip.horizontal != next.flip.horizontal,
      vertical: @flip.vertical != next.flip.vertical,
    },
    is_inverted: @is_inverted != next.is_inverted,
  }
}

proof fn poses_compose(tile: Tile, first: Pose, next: Pose) {
  claim next.apply(first.apply(tile)) == first.then(next).apply(tile) by bits
}

proof fn shape_is_a_pose(tile: Tile) {
  claim any pose in poses { pose.apply(tile) == shape_of(tile) }
}

// Goes from the tile to its shape, and from there back to the pattern.
proof fn one_shape_has_a_pose(tile: Tile, pattern: Tile) {
  require shape_of(tile) == shape_of(pattern)
  claim any pose in poses { pose.apply(tile) == pattern }

  shape_is_a_pose(tile)
  shape_is_a_pose(pattern)
  if poses.first_where(pose => pose.apply(tile) == shape_of(tile)) is some(there)
      and poses.first_where(pose => pose.apply(pattern) == shape_of(pattern)) is some(back) {
    poses_compose(tile, there, back)
    poses_compose(pattern, back, back)
    prove there.then(back).apply(tile) == pattern
  }
}
