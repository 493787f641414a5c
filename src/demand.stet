// How noticeable it is to draw a cell with one tile or another.
//
// Call the error at each pixel e. The cost of those errors is e · notice(e), where `notice` adds a
// blurred copy, since the eye averages fine detail. So a clump of wrong pixels costs many times
// as much as the same number in a shifted dither.
//
// Write a tile as q, with +1 for ink and -1 for paper. Once a cell's colors are chosen, its cost is
//
//   weight * (q · notice(q)) - 2 * (pull · q) + something that no tile changes
//
// That weight and pull are the cell's Demand. Demands add up, so one Demand can speak for all the
// cells that share a tile.

import masks
import cpu/simd512
import ./array
import ./picture { Pixels, Color }
import ./shade { Plane, Shade, Shades }
import ./tile { Pose, Spot, Tile, bit_for, side }

// How much a wrong pixel counts by itself, against 1 for its part in the blurred copy. A lower
// number gives tiles more dither.
pub const sharpness: F32 = 0.12

// How much it matters that a cell keeps its overall tone. This makes it better to move a thin line
// than to lose it.
pub const tone_weight: F32 = 0.025

pub const blur_taps: [F32; 5] = [1.0 / 16.0, 4.0 / 16.0, 6.0 / 16.0, 4.0 / 16.0, 1.0 / 16.0]

// For each tap and spot, the tap's weight, or 0 where it would reach around into another row.
const row_taps: [Plane; 5] = array.filled_by(tap => array.filled_by(spot => {
  if 0 <= spot % side + tap - 2 < side { blur_taps[tap] } else { 0.0 }
}))

pub inline fn notice(plane: Plane) -> Plane {
  tone = tone_weight * sum(plane)
  var across = [F32(0); 64], noticed = [F32(0); 64]
  each_tap(tap => {
    for k in 0..64 {
      across[k] += row_taps[tap][k] * plane[k / 16 * 16 + (k + tap + 14) % 16]
    }
  })

  for k in 0..64 { noticed[k] = sharpness * plane[k] + tone }
  each_tap(tap => {
    for k in 0..64 {
      from = k + side * (tap - 2)
      noticed[k] += blur_taps[tap] * if 0 <= from < 64 { across[from] } else { 0.0 }
    }
  })

  noticed
}

// Written out, so that each tap's shuffle is known when the program is built.
pub inline fn each_tap(apply: fn(Int)) {
  apply(0)
  apply(1)
  apply(2)
  apply(3)
  apply(4)
}

// Adds down the columns, and then across. Another order would round differently.
pub inline fn sum(plane: Plane) -> F32 {
  var sums = [F32(0); 8]
  for k in 0..8 { sums[k] = plane[k] }
  for row in 1..8 {
    for k in 0..8 { sums[k] += plane[8 * row + k] }
  }

  ((sums[0] + sums[4]) + (sums[1] + sums[5])) + ((sums[2] + sums[6]) + (sums[3] + sums[7]))
}

pub inline fn dot(a: Plane, b: Plane) -> F32 {
  var products = [F32(0); 64]
  for k in 0..64 { products[k] = a[k] * b[k] }
  sum(products)
}

pub inline fn largest(plane: Plane) -> F32 {
  var row = [F32(0); 16], half = [F32(0); 8], quarter = [F32(0); 4]
  for k in 0..16 {
    row[k] = larger(larger(plane[k], plane[16 + k]), larger(plane[32 + k], plane[48 + k]))
  }

  for k in 0..8 { half[k] = larger(row[k], row[8 + k]) }
  for k in 0..4 { quarter[k] = larger(half[k], half[4 + k]) }
  larger(larger(quarter[0], quarter[2]), larger(quarter[1], quarter[3]))
}

// This is one instruction, which `max` isn't, since it has to look for a NaN.
pub inline fn larger(a: F32, b: F32) -> F32 {
  if a > b { a } else { b }
}

// Returns +1 for each pixel of ink, and -1 for paper.
pub inline fn signs(pattern: Tile) -> Plane {
  bits = pattern.reverse_bits()
  var plane = [F32(0); 64]
  for k in 0..64 {
    plane[k] = if ((bits >> k) & 1) == 1 { 1.0 } else { -1.0 }
  }

  plane
}

// The part of a tile's cost that's the same for every demand, and in every pose.
pub simd fn energy(pattern: Tile) -> F32 {
  simd512.enable()

  q = signs(pattern)
  dot(q, notice(q))
}

pub data Demand { weight: F32 = 0.0, pull: Plane = [0.0; 64] }

const is_on_edge: Plane = array.filled_by(spot => F32(Int(tile.edge_spots.has(spot))))

// The demand of these pixels, when they're to be drawn in `paper` and `ink`. It insists on each
// pixel of the edge with `edge_strength`.
pub simd fn Demand.of(
  pixels: Pixels,
  paper: Shade,
  ink: Shade,
  edge_strength: F32 = 0.0,
) -> Demand {
  simd512.enable()

  shades = Shades.of(pixels)
  middle = paper.plus(ink).times(0.5)
  to_ink = ink.minus(middle)
  var toward_ink = [F32(0); 64]
  for k in 0..64 { toward_ink[k] = shades.at(k).minus(middle).dot(to_ink) }
  var pull = notice(toward_ink)
  for k in 0..64 {
    pull[k] += insistence(shades.at(k), paper, ink, edge_strength * is_on_edge[k])
  }

  Demand { weight: to_ink.dot(to_ink), pull }
}

inline fn insistence(target: Shade, paper: Shade, ink: Shade, strength: F32) -> F32 {
  strength * (target.squared_distance(paper) - target.squared_distance(ink)) * 0.25
}

// Adds `strength` times the squared distance between one pixel's color and `target` to the cost.
pub fn Demand.insist(
  edit self,
  spot: Spot,
  target: Shade,
  paper: Shade,
  ink: Shade,
  strength: F32,
) {
  @pull[spot] += insistence(target, paper, ink, strength)
}

pub inline fn Demand.scale(edit self, factor: F32) {
  @weight *= factor
  for k in 0..64 { @pull[k] *= factor }
}

// Only the difference between two tiles' costs means anything.
pub simd fn Demand.cost(self, pattern: Tile) -> F32 {
  simd512.enable()

  @weight * energy(pattern) - 2.0 * dot(@pull, signs(pattern))
}

inline fn mirror(plane: Plane) -> Plane {
  var mirrored = [F32(0); 64]
  for k in 0..64 { mirrored[k] = plane[k ^ 7] }
  mirrored
}

inline fn turn_over(plane: Plane) -> Plane {
  var turned = [F32(0); 64]
  for k in 0..64 { turned[k] = plane[k ^ 56] }
  turned
}

pub simd fn Demand.best_pose(self, pattern: Tile) -> Pose {
  simd512.enable()

  q = signs(pattern)
  agreements = [
    dot(@pull, q),
    dot(@pull, mirror(q)),
    dot(@pull, turn_over(q)),
    dot(@pull, turn_over(mirror(q))),
  ]

  var best = 0, strongest = F32(0)
  for i in 0..4 {
    is_stronger = agreements[i].abs() > strongest
    best = if is_stronger { i } else { best }
    strongest = larger(agreements[i].abs(), strongest)
  }

  Pose { flip: tile.flips[best], is_inverted: agreements[best] < 0.0 }
}

// Adds the demand of cells that will show this demand's tile in `pose`.
pub simd fn Demand.add(edit self, other: Demand, pose: Pose) {
  simd512.enable()

  sign: F32 = if pose.is_inverted { -1.0 } else { 1.0 }
  var posed = copy other.pull
  mirrored = mirror(posed)
  for k in 0..64 {
    posed[k] = if pose.flip.horizontal { mirrored[k] } else { posed[k] }
  }

  turned = turn_over(posed)
  for k in 0..64 {
    posed[k] = if pose.flip.vertical { turned[k] } else { posed[k] }
  }

  @weight += other.weight
  for k in 0..64 { @pull[k] += sign * posed[k] }
}

// What `notice` makes of a single pixel, at that pixel.
const own_notice: F32 = sharpness + tone_weight + blur_taps[2] * blur_taps[2]

// Changes the pixel that helps most, for as long as one helps. The count of changes is limited
// because rounding could otherwise switch a pixel back and forth forever.
pub simd fn Demand.improve(self, start: Tile) -> Tile {
  simd512.enable()

  var pattern = start
  for _ in 0..64 {
    q = signs(pattern)
    noticed = notice(q)
    var gains = [F32(0); 64]
    for k in 0..64 {
      gains[k] = q[k] * (@weight * noticed[k] - @pull[k]) - @weight * own_notice
    }

    best_gain = largest(gains)
    if not (best_gain > 0.0) { break }
    pattern ^= bit_for(masks.bitmask_x64(k => gains[k] == best_gain).trailing_zeros())
  }

  pattern
}
