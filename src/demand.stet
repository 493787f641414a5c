// How noticeable it is to draw a cell with one tile or another.
//
// Call the error at each pixel e. The cost of those errors is e · notice(e), where `notice` adds a
// blurred copy, since the eye averages fine detail. So a clump of wrong pixels costs many times
// as much as the same number in a shifted dither.
//
// Write a tile as q, with +1 for ink and -1 for paper. Once a cell's colors are chosen, its cost is
//
//   weight * (q · notice(q)) - 2 * (pull · q) + something that no tile changes
//
// That weight and pull are the cell's Demand. Demands add up, so one Demand can speak for all the
// cells that share a tile.

import ./array
import ./shade { Shade }
import ./tile { Pose, Spot, Tile, bit_for, side }

// A number for each spot.
pub type Plane = [F32; 64]

// How much a wrong pixel counts by itself, against 1 for its part in the blurred copy. A lower
// number gives tiles more dither.
const sharpness: F32 = 0.12

// How much it matters that a cell keeps its overall tone. This makes it better to move a thin line
// than to lose it.
const tone_weight: F32 = 0.025

const blur_taps: [F32; 5] = [1.0 / 16.0, 4.0 / 16.0, 6.0 / 16.0, 4.0 / 16.0, 1.0 / 16.0]

// For each tap and spot, the tap's weight, or 0 where it would reach around into another row.
const row_taps: [Plane; 5] = array.filled_by(tap => array.filled_by(spot => {
  if 0 <= spot % side + tap - 2 < side { blur_taps[tap] } else { 0.0 }
}))

pub simd fn notice(plane: Plane) -> Plane {
  tone = tone_weight * dot(plane, [1.0; 64])
  var padded = [F32(0); 96], across = [F32(0); 64], noticed = [F32(0); 64]
  for k in 0..64 { padded[16 + k] = plane[k] }
  for tap in 0..5 {
    for k in 0..64 { across[k] += row_taps[tap][k] * padded[14 + tap + k] }
  }

  for k in 0..64 { padded[16 + k] = across[k] }
  for k in 0..64 { noticed[k] = sharpness * plane[k] + tone }
  for tap in 0..5 {
    for k in 0..64 { noticed[k] += blur_taps[tap] * padded[side * tap + k] }
  }

  noticed
}

pub simd fn dot(a: Plane, b: Plane) -> F32 {
  var sums = [F32(0); 8]
  for row in 0..8 {
    for k in 0..8 { sums[k] += a[8 * row + k] * b[8 * row + k] }
  }

  ((sums[0] + sums[4]) + (sums[1] + sums[5])) + ((sums[2] + sums[6]) + (sums[3] + sums[7]))
}

pub fn cost_of_errors(errors: [Shade; 64]) -> F32 {
  var total = F32(0)
  for plane in [
    array.map(errors, e => e.red),
    array.map(errors, e => e.green),
    array.map(errors, e => e.blue),
  ] {
    total += dot(plane, notice(plane))
  }

  total
}

const row_signs: [[F32; 8]; 256] = array.filled_by(row => array.filled_by(x => {
  if (row >> (7 - x)) % 2 == 1 { 1.0 } else { -1.0 }
}))

// Returns +1 for each pixel of ink, and -1 for paper.
pub fn signs(pattern: Tile) -> Plane {
  var plane = [F32(0); 64]
  for y, row in pattern.be_bytes() { plane[side * y..side * y + side].copy_from(row_signs[row]) }
  plane
}

// The part of a tile's cost that's the same for every demand, and in every pose.
pub fn energy(pattern: Tile) -> F32 {
  q = signs(pattern)
  dot(q, notice(q))
}

pub data Demand { weight: F32 = 0.0, pull: Plane = [0.0; 64] }

// The demand of these pixels, when they're to be drawn in `paper` and `ink`.
pub fn Demand.of(pixels: [Shade; 64], paper: Shade, ink: Shade) -> Demand {
  middle = paper.plus(ink).times(0.5)
  to_ink = ink.minus(middle)
  Demand {
    weight: to_ink.dot(to_ink),
    pull: notice(array.map(pixels, pixel => pixel.minus(middle).dot(to_ink))),
  }
}

// Adds `strength` times the squared distance between one pixel's color and `target` to the cost.
pub fn Demand.insist(
  edit self,
  spot: Spot,
  target: Shade,
  paper: Shade,
  ink: Shade,
  strength: F32,
) {
  @pull[spot] += strength * (target.squared_distance(paper) - target.squared_distance(ink)) / 4.0
}

pub fn Demand.scale(edit self, factor: F32) {
  @weight *= factor
  for edit value in @pull { value *= factor }
}

// Only the difference between two tiles' costs means anything.
pub fn Demand.cost(self, pattern: Tile) -> F32 {
  @weight * energy(pattern) - 2.0 * dot(@pull, signs(pattern))
}

pub fn Demand.best_pose(self, pattern: Tile) -> Pose {
  var best = Pose {}, strongest = F32(0)
  for flip in tile.flips {
    agreement = dot(@pull, signs(flip.apply(pattern)))
    if agreement.abs() > strongest {
      (best, strongest) = (Pose { flip, is_inverted: agreement < 0.0 }, agreement.abs())
    }
  }

  best
}

// Adds the demand of cells that will show this demand's tile in `pose`.
pub fn Demand.add(edit self, other: Demand, pose: Pose) {
  sign: F32 = if pose.is_inverted { -1.0 } else { 1.0 }
  @weight += other.weight
  for spot in 0..64 { @pull[spot] += sign * other.pull[pose.flip.source_of(spot)] }
}

// What `notice` makes of a single pixel, at that pixel.
const own_notice: F32 = sharpness + tone_weight + blur_taps[2] * blur_taps[2]

// Changes the pixel that helps most, for as long as one helps. The count of changes is limited
// because rounding could otherwise switch a pixel back and forth forever.
pub fn Demand.improve(self, start: Tile) -> Tile {
  var pattern = start
  for _ in 0..64 {
    q = signs(pattern)
    noticed = notice(q)
    var change: Tile = 0, best_gain = F32(0)
    for spot in 0..64 {
      gain = q[spot] * (@weight * noticed[spot] - @pull[spot]) - @weight * own_notice
      if gain > best_gain { (change, best_gain) = (bit_for(spot), gain) }
    }

    if change == 0 { break }
    pattern ^= change
  }

  pattern
}
