// A first comparison of a tile with a demand, which takes one instruction for sixteen pairs. It
// gives a floor under the real cost, so most pairs need no second look.
//
// A tile's sketch is how much it has of four smooth shapes, one for each part of its fold. A
// demand's pull is split into some amount of each shape, and a rest. No tile can agree with the
// shapes by more than its sketch says, or with the rest by more than the sum of the rest's sizes.
// That holds for any split, so the choice of one only affects the speed.

import parallel
import cpu/simd512
import ./array
import ./demand
import ./search { Query }
import ./shade { Plane }
import ./tile { Tile, side }

// How a shape runs from a tile's edge to its middle, if it's the same on the far side or opposite.
const even_profile: [F32; 4] = [0.7, 0.9, 1.0, 1.0]
const odd_profile: [F32; 4] = [1.0, 1.0, 0.8, 0.3]

// These give each shape whole numbers whose sizes add up to 4 * 127 or a little less, so that a
// tile's amount of it fits in a byte.
const shape_scales: [F32; 4] = [9.4, 11.0, 11.0, 13.0]

fn profile_at(at: Int, is_odd: Bool) -> F32 {
  from_edge = min(at, side - 1 - at)
  if not is_odd { return even_profile[from_edge] }
  if at == from_edge { odd_profile[from_edge] } else { -odd_profile[from_edge] }
}

// Each is halved, as a folded tile is.
const shapes: [Plane; 4] = array.filled_by(part => array.filled_by(spot => {
  level = profile_at(spot % side, part % 2 == 1) * profile_at(spot / side, part >= 2)
  (level * shape_scales[part]).round() / 2.0
}))

const shape_squares: [F32; 4] = array.map(shapes, shape => demand.dot(shape, shape))

expect shapes.all(shape => demand.sum(array.map(shape, level => level.abs())) <= 255.0)

// A floor is counted in whole steps, with this many to one unit of a tile's energy.
const steps_per_energy: F32 = 80.0

// Returns a plane's dot product with each shape.
inline fn amounts_in(plane: Plane) -> [F32; 4] {
  [
    demand.dot(plane, shapes[0]),
    demand.dot(plane, shapes[1]),
    demand.dot(plane, shapes[2]),
    demand.dot(plane, shapes[3]),
  ]
}

// `amounts` has the size of each of the four, in a byte.
pub data TileSketch { amounts: u32, energy: F32 }

pub simd fn TileSketch.of(pattern: Tile) -> TileSketch {
  simd512.enable()

  TileSketch { amounts: pack(amounts_in(demand.signs(pattern))), energy: demand.energy(pattern) }
}

inline fn pack(amounts: [F32; 4]) -> u32 {
  var word = u32(0)
  for part in 0..4 {
    word |= u32(amounts[part].abs().to_int_clamped(0, 255)) << (8 * part)
  }

  word
}

// A pair's score is this, plus the dot product of the two sketches' amounts.
pub inline fn TileSketch.handicap(self) -> i32 {
  i32((-@energy * steps_per_energy).to_int_clamped(-(1 << 20), 0))
}

// `amounts` has four bytes of at most 127, and `rest` is the most that the rest can agree.
pub data QuerySketch { amounts: u32 = 0, rest: F32 = 0.0 }

// The split is fitted so that the tile that best suits the rest looks nearly this much like the
// demand's own. The floor is then highest for the tiles that are hardest to rule out.
const likeness: F32 = 0.92
const fitting_rounds = 4

pub simd fn QuerySketch.of(query: Query, own: Tile) -> QuerySketch {
  simd512.enable()

  pull = unfold(query.levels())
  step = query.weight / steps_per_energy
  (in_pull, in_own) = (amounts_in(pull), amounts_in(demand.signs(own)))
  var amounts = [F32(0); 4]
  for i in 0..4 {
    amounts[i] = (in_pull[i] - 0.3 * query.weight * in_own[i]) / shape_squares[i]
  }

  steepness = 10.0 / query.weight
  for _ in 0..fitting_rounds {
    var best = rest_of(pull, amounts)
    for k in 0..64 {
      best[k] = -demand.larger(-demand.larger(best[k] * steepness, -1.0), -1.0)
    }

    in_best = amounts_in(best)
    for i in 0..4 {
      amounts[i] += 0.6 * query.weight * (in_best[i] - likeness * in_own[i]) / shape_squares[i]
    }
  }

  var steps = [F32(0); 4]
  for i in 0..4 {
    steps[i] = F32((amounts[i] / step).round().to_int_clamped(-127, 127))
  }

  for i in 0..4 { amounts[i] = steps[i] * step }
  var rest = rest_of(pull, amounts)
  for k in 0..64 { rest[k] = rest[k].abs() }
  QuerySketch { amounts: pack(steps), rest: demand.sum(rest) }
}

// Returns the plane whose dot product with a tile is that of these parts with its halved fold.
inline fn unfold(parts: Plane) -> Plane {
  var plane = [F32(0); 64]
  for i in 0..16 {
    spot = i / 4 * side + i % 4
    (even, across, down, both) = (parts[i], parts[16 + i], parts[32 + i], parts[48 + i])
    plane[spot] = ((even + across) + (down + both)) * 0.5
    plane[spot ^ 7] = ((even - across) + (down - both)) * 0.5
    plane[spot ^ 56] = ((even + across) - (down + both)) * 0.5
    plane[spot ^ 63] = ((even - across) - (down - both)) * 0.5
  }

  plane
}

inline fn rest_of(pull: Plane, amounts: [F32; 4]) -> Plane {
  var rest = copy pull
  for part in 0..4 {
    for k in 0..64 { rest[k] -= amounts[part] * shapes[part][k] }
  }

  rest
}

// Returns a score that's reached by every tile that costs `limit` or less.
pub inline fn QuerySketch.score_for(self, query: Query, limit: F32) -> i32 {
  // This is many times what rounding can have changed the floats by.
  margin = 1e-4 * (limit.abs() + @rest + 256.0 * query.weight)
  score = -(limit + @rest + margin) * steps_per_energy / query.weight - 2.0
  if score > -1e9 { i32(score.to_int_clamped(-(1 << 30), 1 << 30)) } else { i32.min_value() }
}

// A tile's sketch as a point, scaled so that a step in any direction matters about as much.
data Point { at: [u8; 5], position: u32 }

const amount_scales: [F32; 4] = [1.0, 0.56, 0.56, 0.52]
const amount_energies: [F32; 4] = [2.6, 0.9, 0.9, 0.8]

fn Point.of(sketch: TileSketch, position: Size) -> Point {
  var at = [u8(0); 5], fine_energy = sketch.energy
  for i in 0..4 {
    amount = F32((sketch.amounts >> (8 * i)) & 255)
    at[i] = u8((amount * amount_scales[i]).to_int_clamped(0, 255))
    fine_energy -= amount_energies[i] * amount * amount / shape_squares[i]
  }

  at[4] = u8((6.0 * (fine_energy + 4.0)).to_int_clamped(0, 255))
  Point { at, position: u32(position) }
}

// Returns the tiles' positions, in an order that keeps like ones together. Sixteen tiles get a
// second look if any of them needs it, so it's best if they all do or none does.
pub fn arrange(count: Size, sketch_of: pure fn(Size) -> TileSketch) -> List<u32> {
  var points = parallel.filled_by(count, i => Point.of(sketch_of(i), i))
  split(edit points)
  points.map(point => point.position)
}

// Sorts the points along the direction in which they differ most, and does the same to each half.
fn split(edit points: [Point]) {
  if points.size <= search.lanes { return }
  var sums = [0; 5], squares = [0; 5]
  stride = 1 + points.size / 64
  for i in 0..points.size by stride {
    for axis in 0..5 {
      sums[axis] += points[i].at[axis]
      squares[axis] += Int(points[i].at[axis]).pow(2)
    }
  }

  count = points.size.ceil_div(stride)
  spreads: [Int; 5] = array.filled_by(axis => count * squares[axis] - sums[axis].pow(2))
  widest = spreads.find_max_by(spread => spread) else panic("there are five")
  points.sort_by_int(point => point.at[widest])
  half = points.size.ceil_div(2 * search.lanes) * search.lanes
  if points.size > 4096 {
    parallel.parts(edit points, [0, half, points.size], (_, edit part) => split(edit part))
  } else {
    split(edit points[..half])
    split(edit points[half..])
  }
}
