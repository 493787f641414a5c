// The files in this folder are the plain versions of the modules with the same names. They do one
// thing at a time, and the tests check that the fast ones give the same answers, to the last bit.
import ../array
import ../shade { Shade }
import ../tile { Pose, Spot, Tile, bit_for, side }

pub type Plane = [F32; 64]

const sharpness: F32 = 0.12

const tone_weight: F32 = 0.025

const blur_taps: [F32; 5] = [1.0 / 16.0, 4.0 / 16.0, 6.0 / 16.0, 4.0 / 16.0, 1.0 / 16.0]

const row_taps: [Plane; 5] = array.filled_by(tap => array.filled_by(spot => {
  if 0 <= spot % side + tap - 2 < side { blur_taps[tap] } else { 0.0 }
}))

pub fn notice(plane: Plane) -> Plane {
  tone = tone_weight * dot(plane, [1.0; 64])
  var padded = [F32(0); 96], across = [F32(0); 64], noticed = [F32(0); 64]
  for k in 0..64 { padded[16 + k] = plane[k] }
  for tap in 0..5 {
    for k in 0..64 { across[k] += row_taps[tap][k] * padded[14 + tap + k] }
  }

  for k in 0..64 { padded[16 + k] = across[k] }
  for k in 0..64 { noticed[k] = sharpness * plane[k] + tone }
  for tap in 0..5 {
    for k in 0..64 { noticed[k] += blur_taps[tap] * padded[side * tap + k] }
  }

  noticed
}

pub fn dot(a: Plane, b: Plane) -> F32 {
  var sums = [F32(0); 8]
  for row in 0..8 {
    for k in 0..8 { sums[k] += a[8 * row + k] * b[8 * row + k] }
  }

  ((sums[0] + sums[4]) + (sums[1] + sums[5])) + ((sums[2] + sums[6]) + (sums[3] + sums[7]))
}

pub fn cost_of_errors(errors: [Shade; 64]) -> F32 {
  var total = F32(0)
  for plane in [
    array.map(errors, e => e.red),
    array.map(errors, e => e.green),
    array.map(errors, e => e.blue),
  ] {
    total += dot(plane, notice(plane))
  }

  total
}

const row_signs: [[F32; 8]; 256] = array.filled_by(row => array.filled_by(x => {
  if (row >> (7 - x)) % 2 == 1 { 1.0 } else { -1.0 }
}))

pub fn signs(pattern: Tile) -> Plane {
  var plane = [F32(0); 64]
  for y, row in pattern.be_bytes() { plane[side * y..side * y + side].copy_from(row_signs[row]) }
  plane
}

pub fn energy(pattern: Tile) -> F32 {
  q = signs(pattern)
  dot(q, notice(q))
}

pub data Demand { weight: F32 = 0.0, pull: Plane = [0.0; 64] }

pub fn Demand.of(pixels: [Shade; 64], paper: Shade, ink: Shade) -> Demand {
  middle = paper.plus(ink).times(0.5)
  to_ink = ink.minus(middle)
  Demand {
    weight: to_ink.dot(to_ink),
    pull: notice(array.map(pixels, pixel => pixel.minus(middle).dot(to_ink))),
  }
}

pub fn Demand.insist(
  edit self,
  spot: Spot,
  target: Shade,
  paper: Shade,
  ink: Shade,
  strength: F32,
) {
  @pull[spot] += strength * (target.squared_distance(paper) - target.squared_distance(ink)) / 4.0
}

pub fn Demand.scale(edit self, factor: F32) {
  @weight *= factor
  for edit value in @pull { value *= factor }
}

pub fn Demand.cost(self, pattern: Tile) -> F32 {
  @weight * energy(pattern) - 2.0 * dot(@pull, signs(pattern))
}

pub fn Demand.best_pose(self, pattern: Tile) -> Pose {
  var best = Pose {}, strongest = F32(0)
  for flip in tile.flips {
    agreement = dot(@pull, signs(flip.apply(pattern)))
    if agreement.abs() > strongest {
      (best, strongest) = (Pose { flip, is_inverted: agreement < 0.0 }, agreement.abs())
    }
  }

  best
}

pub fn Demand.add(edit self, other: Demand, pose: Pose) {
  sign: F32 = if pose.is_inverted { -1.0 } else { 1.0 }
  @weight += other.weight
  for spot in 0..64 { @pull[spot] += sign * other.pull[pose.flip.source_of(spot)] }
}

const own_notice: F32 = sharpness + tone_weight + blur_taps[2] * blur_taps[2]

pub fn Demand.improve(self, start: Tile) -> Tile {
  var pattern = start
  for _ in 0..64 {
    q = signs(pattern)
    noticed = notice(q)
    var change: Tile = 0, best_gain = F32(0)
    for spot in 0..64 {
      gain = q[spot] * (@weight * noticed[spot] - @pull[spot]) - @weight * own_notice
      if gain > best_gain { (change, best_gain) = (bit_for(spot), gain) }
    }

    if change == 0 { break }
    pattern ^= change
  }

  pattern
}
