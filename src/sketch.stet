// A first comparison of a tile with a demand, which takes one instruction for sixteen pairs. It
// gives a floor under the real cost, so most pairs need no second look.
//
// A tile's sketch is how much it has of four smooth shapes, one for each part of its fold. A
// demand's pull is split into some amount of each shape, and a rest. No tile can agree with the
// shapes by more than its sketch says, or with the rest by more than the sum of the rest's sizes.
// That holds for any split, so the choice of one only affects the speed. So floats choose it,
// and the floor is then worked out in whole numbers, for which that's proved.

part proofs/sketch

import parallel
import cpu/simd512
import ./array
import ./demand
import ./search {
  Energy, Part, Place, Query, Weight, half_fold, products, signed_byte, unsigned_byte,
}
import ./shade { Plane }
import ./tile { Pose, Tile, side }

// How a shape runs from a tile's edge to its middle, if it's the same on the far side or opposite.
const even_profile: [F32; 4] = [0.7, 0.9, 1.0, 1.0]
const odd_profile: [F32; 4] = [1.0, 1.0, 0.8, 0.3]

// These give each shape whole numbers whose sizes add up to 4 * 127 or a little less, so that a
// tile's amount of it fits in a byte.
const shape_scales: [F32; 4] = [9.4, 11.0, 11.0, 13.0]

fn profile_at(at: Int, is_odd: Bool) -> F32 {
  from_edge = min(at, side - 1 - at)
  if not is_odd { return even_profile[from_edge] }
  if at == from_edge { odd_profile[from_edge] } else { -odd_profile[from_edge] }
}

// Each is halved, as a folded tile is.
const shapes: [Plane; 4] = array.filled_by(part => array.filled_by(spot => {
  level = profile_at(spot % side, part % 2 == 1) * profile_at(spot / side, part >= 2)
  (level * shape_scales[part]).round() / 2.0
}))

const shape_squares: [F32; 4] = array.map(shapes, shape => demand.dot(shape, shape))

expect shapes.all(shape => demand.sum(array.map(shape, level => level.abs())) <= 255.0)

// The top left quarter of each shape, in whole numbers. The other quarters mirror it.
const quarters: [[i32; 16]; 4] = array.map(shapes, shape => array.filled_by(i => {
  i32((2.0 * shape[i / 4 * side + i % 4]).to_int_clamped(0, 15))
}))

// A floor is counted in whole steps, with this many to one unit of a tile's energy.
const steps_per_energy: F32 = 80.0

// Returns a plane's dot product with each shape.
inline fn amounts_in(plane: Plane) -> [F32; 4] {
  [
    demand.dot(plane, shapes[0]),
    demand.dot(plane, shapes[1]),
    demand.dot(plane, shapes[2]),
    demand.dot(plane, shapes[3]),
  ]
}

// `amounts` has the size of each of the four, in a byte.
pub type TileSketch {
  pub readonly tile: Tile,
  pub readonly amounts: u32,
  pub readonly energy: Energy,
}
  claim every part in 0..4 {
    unsigned_byte(@amounts, part) == amount_in(@tile, part, 16).abs()
  }

pub simd fn TileSketch.of(pattern: Tile) -> TileSketch {
  claim result.tile == pattern

  simd512.enable()
  halves = half_folds(pattern)
  var amounts = [i32(0); 4]
  for part in 0..4 {
    invariant every done in 0..part { amounts[done] == amount_in(pattern, done, 16) }

    var amount = i32(0)
    for i in 0..16 {
      invariant amount == amount_in(pattern, part, i)

      amount += quarters[part][i] * halves[part][i]
    }

    amounts[part] = amount
  }

  proof amounts_fit_in_bytes(pattern)
  TileSketch { tile: pattern, amounts: pack_sizes(amounts), energy: demand.energy(pattern) }
}

type HalfFold = i32 where -2 <= it <= 2

inline fn half_folds(pattern: Tile) -> [[HalfFold; 16]; 4] {
  claim every part in 0..4 {
    every i in 0..16 { result[part][i] == half_fold(pattern, part, i) }
  }

  var halves: [[HalfFold; 16]; 4] = [[0; 16]; 4]
  for i in 0..16 {
    (x, y) = (i % 4, i / 4)
    (top_left, top_right) = (ink_at(pattern, x, y), ink_at(pattern, 7 - x, y))
    (low_left, low_right) = (ink_at(pattern, x, 7 - y), ink_at(pattern, 7 - x, 7 - y))
    halves[0][i] = top_left + top_right + low_left + low_right - 2
    halves[1][i] = top_left - top_right + low_left - low_right
    halves[2][i] = top_left + top_right - low_left - low_right
    halves[3][i] = top_left - top_right - low_left + low_right
    prove every part in 0..4 { halves[part][i] == half_fold(pattern, part, i) }
  }

  halves
}

inline fn ink_at(pattern: Tile, x: Int, y: Int) -> i32 {
  i32(Int(tile.has_ink(pattern, side * y + x)))
}

inline fn pack_sizes(amounts: [i32; 4]) -> u32 {
  proved require every amount in amounts { -255 <= amount <= 255 }
  claim every part in 0..4 { unsigned_byte(result, part) == amounts[part].abs() }

  var word = u32(0)
  for part in 0..4 { word |= u32(amounts[part].abs()) << (8 * part) }
  word
}

// A pair's score is this, plus the dot product of the two sketches' amounts.
pub inline fn TileSketch.handicap(self) -> i32 { i32(-steps_in(@energy)) }

inline fn steps_in(energy: Energy) -> Int { (energy * steps_per_energy).to_int_clamped(0, 1 << 20) }

// A step and a rest are counted in grains.
const grains_per_cost = 32_768
const grains_per_weight: F32 = F32(grains_per_cost) / steps_per_energy

inline fn step_for(weight: Weight) -> Int {
  (weight * grains_per_weight).to_int_clamped(0, 1 << 30)
}

// `amounts` has four bytes of at most 127 steps, and `rest` is the most that the rest can agree.
pub type QuerySketch { pub readonly amounts: u32 = 0, step: Step = 0, rest: Size = 0 }

type Step = u32 where it <= 1 << 30

pub const no_sketch = QuerySketch {}

// No tile agrees with the query by more than the sketch allows.
pub spec fn QuerySketch.bounds(self, query: Query) -> Bool {
  opaque
  @step == step_for(query.weight) and every pattern: Tile {
    grains_per_cost * query.agreement_with(pattern)
      <= @step * sizes_product(pattern, @amounts) + @rest
  }
}

// The split is fitted so that the tile that best suits the rest looks nearly this much like the
// demand's own. The floor is then highest for the tiles that are hardest to rule out.
const likeness: F32 = 0.92
const fitting_rounds = 4

pub simd fn QuerySketch.of(query: Query, own: Tile) -> QuerySketch {
  claim result.bounds(query)

  simd512.enable()
  QuerySketch.of_split(query, choose_split(query, own))
}

// A number of steps of one shape.
type Steps = i32 where -127 <= it <= 127

inline fn QuerySketch.of_split(query: Query, split: [Steps; 4]) -> QuerySketch {
  claim result.bounds(query)

  (levels, step) = (query.levels(), step_for(query.weight))
  slopes = [step * split[0], step * split[1], step * split[2], step * split[3]]
  var spreads = 0
  for i in 0..16 {
    invariant spreads == spreads_before(query, slopes, i)

    spreads += spread(
      grains_per_cost * Int(levels[i]) - slopes[0] * quarters[0][i],
      grains_per_cost * Int(levels[16 + i]) - slopes[1] * quarters[1][i],
      grains_per_cost * Int(levels[32 + i]) - slopes[2] * quarters[2][i],
      grains_per_cost * Int(levels[48 + i]) - slopes[3] * quarters[3][i],
    )
  }

  sketch = QuerySketch {
    amounts: pack_sizes([split[0], split[1], split[2], split[3]]),
    step: u32(step),
    rest: spreads / 2,
  }

  prove every pattern: Tile {
    grains_per_cost * query.agreement_with(pattern)
      <= step * sizes_product(pattern, sketch.amounts) + sketch.rest
  } by {
    split_bounds_agreement(query, split, u32(step), slopes, sketch.amounts, pattern)
  }

  sketch
}

// Twice the most that four pixels can agree with these numbers from the four parts.
inline fn spread(even: Int, across: Int, down: Int, both: Int) -> Int {
  (even + across + down + both).abs()
    + (even - across + down - both).abs()
    + (even + across - down - both).abs()
    + (even - across - down + both).abs()
}

inline fn choose_split(query: Query, own: Tile) -> [Steps; 4] {
  pull = unfold(query.levels())
  step = query.weight / steps_per_energy
  (in_pull, in_own) = (amounts_in(pull), amounts_in(demand.signs(own)))
  var amounts = [F32(0); 4]
  for i in 0..4 {
    amounts[i] = (in_pull[i] - 0.3 * query.weight * in_own[i]) / shape_squares[i]
  }

  steepness = 10.0 / query.weight
  for _ in 0..fitting_rounds {
    var best = rest_of(pull, amounts)
    for k in 0..64 {
      best[k] = -demand.larger(-demand.larger(best[k] * steepness, -1.0), -1.0)
    }

    in_best = amounts_in(best)
    for i in 0..4 {
      amounts[i] += 0.6 * query.weight * (in_best[i] - likeness * in_own[i]) / shape_squares[i]
    }
  }

  var split: [Steps; 4] = [0; 4]
  for i in 0..4 {
    split[i] = i32((amounts[i] / step).round().to_int_clamped(-127, 127))
  }

  split
}

// Returns the plane whose dot product with a tile is that of these parts with its halved fold.
inline fn unfold(levels: [i32; 64]) -> Plane {
  var parts = [F32(0); 64], plane = [F32(0); 64]
  for k in 0..64 { parts[k] = F32(levels[k]) }
  for i in 0..16 {
    spot = i / 4 * side + i % 4
    (even, across, down, both) = (parts[i], parts[16 + i], parts[32 + i], parts[48 + i])
    plane[spot] = ((even + across) + (down + both)) * 0.5
    plane[spot ^ 7] = ((even - across) + (down - both)) * 0.5
    plane[spot ^ 56] = ((even + across) - (down + both)) * 0.5
    plane[spot ^ 63] = ((even - across) - (down - both)) * 0.5
  }

  plane
}

inline fn rest_of(pull: Plane, amounts: [F32; 4]) -> Plane {
  var rest = copy pull
  for part in 0..4 {
    for k in 0..64 { rest[k] -= amounts[part] * shapes[part][k] }
  }

  rest
}

// A limit that's above this rules nothing out.
const highest_limit: F32 = 1e6

// Returns a score that's reached by every tile that costs `limit` or less.
pub inline fn QuerySketch.score_for(self, limit: F32) -> i32 {
  if @step == 0 or not (limit <= highest_limit) { return i32.min_value() }
  score = -(grains_per_cost * whole_limit(limit) + @rest) / @step
  i32(score.clamp(-(1 << 31), 1 << 30))
}

// Adding one makes up for the rounding of a cost.
inline fn whole_limit(limit: F32) -> Int { limit.ceil().to_int_clamped(-1_000_000, 1_000_000) + 1 }

pub spec fn QuerySketch.score_of(self, other: TileSketch) -> Int {
  other.handicap() + products(other.amounts, @amounts)
}

// A sketch never rules out a tile that could win or tie.
pub proof fn cheap_tile_scores_enough(
  query: Query,
  outline: QuerySketch,
  other: TileSketch,
  limit: F32,
) {
  require outline.bounds(query), query.cost_of(other.tile, other.energy) <= limit
  claim outline.score_of(other) >= outline.score_for(limit)

  unfold outline.bounds(query)
  if outline.step > 0 and limit <= highest_limit {
    agreement = query.best_agreement(other.tile)
    sketches_bound_every_pose(query, outline, other)
    rounding_is_made_up_for(other.energy, query.weight, i32(agreement), limit)

    // This is the floor under the cost, in grains. Dividing it by the step gives the claim.
    prove outline.step * outline.score_of(other)
      >= -(grains_per_cost * whole_limit(limit) + outline.rest)
  }
}

// A tile's sketch as a point, scaled so that a step in any direction matters about as much.
data Point { at: [u8; 5], position: u32 }

const amount_scales: [F32; 4] = [1.0, 0.56, 0.56, 0.52]
const amount_energies: [F32; 4] = [2.6, 0.9, 0.9, 0.8]

fn Point.of(sketch: TileSketch, position: Size) -> Point {
  var at = [u8(0); 5], fine_energy = sketch.energy
  for i in 0..4 {
    amount = F32((sketch.amounts >> (8 * i)) & 255)
    at[i] = u8((amount * amount_scales[i]).to_int_clamped(0, 255))
    fine_energy -= amount_energies[i] * amount * amount / shape_squares[i]
  }

  at[4] = u8((6.0 * (fine_energy + 4.0)).to_int_clamped(0, 255))
  Point { at, position: u32(position) }
}

// Returns the tiles' positions, in an order that keeps like ones together. Sixteen tiles get a
// second look if any of them needs it, so it's best if they all do or none does.
pub fn arrange(count: Size, sketch_of: pure fn(Size) -> TileSketch) -> List<u32> {
  var points = parallel.filled_by(count, i => Point.of(sketch_of(i), i))
  split(edit points)
  points.map(point => point.position)
}

// Sorts the points along the direction in which they differ most, and does the same to each half.
fn split(edit points: [Point]) {
  if points.size <= search.lanes { return }
  var sums = [0; 5], squares = [0; 5]
  stride = 1 + points.size / 64
  for i in 0..points.size by stride {
    for axis in 0..5 {
      sums[axis] += points[i].at[axis]
      squares[axis] += Int(points[i].at[axis]).pow(2)
    }
  }

  count = points.size.ceil_div(stride)
  spreads: [Int; 5] = array.filled_by(axis => count * squares[axis] - sums[axis].pow(2))
  widest = spreads.find_max_by(spread => spread) else panic("there are five")
  points.sort_by_int(point => point.at[widest])
  half = points.size.ceil_div(2 * search.lanes) * search.lanes
  if points.size > 4096 {
    parallel.parts(edit points, [0, half, points.size], (_, edit part) => split(edit part))
  } else {
    split(edit points[..half])
    split(edit points[half..])
  }
}
