// Why two sketches give a floor under a tile's cost.

part of sketch

// How much a tile has of one shape, counting the first `count` numbers of that part.
spec fn amount_in(pattern: Tile, part: Part, count: Int) -> Int {
  require 0 <= count <= 16
  decreases count

  if count == 0 { return 0 }
  amount_in(pattern, part, count - 1)
    + quarters[part][count - 1] * half_fold(pattern, part, count - 1)
}

proof fn amounts_fit_in_bytes(pattern: Tile) {
  claim every part in 0..4 { amount_in(pattern, part, 16).abs() <= 255 } by {
    unfold amount_in(pattern, part, 16) 17
    cases part
  }
}

spec fn sizes_product(pattern: Tile, amounts: u32) -> Int {
  amount_in(pattern, 0, 16).abs() * signed_byte(amounts, 0)
    + amount_in(pattern, 1, 16).abs() * signed_byte(amounts, 1)
    + amount_in(pattern, 2, 16).abs() * signed_byte(amounts, 2)
    + amount_in(pattern, 3, 16).abs() * signed_byte(amounts, 3)
}

// What's left of one number of the pull, once `slopes` of the shapes are taken out.
spec fn rest_at(query: Query, slopes: [Int; 4], part: Part, i: Place) -> Int {
  grains_per_cost * query.level(part, i) - slopes[part] * quarters[part][i]
}

spec fn spread_of(a: Int, b: Int, c: Int, d: Int) -> Int {
  (a + b + c + d).abs() + (a - b + c - d).abs() + (a + b - c - d).abs() + (a - b - c + d).abs()
}

spec fn spreads_before(query: Query, slopes: [Int; 4], count: Int) -> Int {
  require 0 <= count <= 16
  decreases count

  if count == 0 { return 0 }
  i = count - 1
  spreads_before(query, slopes, i) + spread_of(
    rest_at(query, slopes, 0, i),
    rest_at(query, slopes, 1, i),
    rest_at(query, slopes, 2, i),
    rest_at(query, slopes, 3, i),
  )
}

spec fn agreement_before(query: Query, pattern: Tile, count: Int) -> Int {
  require 0 <= count <= 16
  decreases count

  if count == 0 { return 0 }
  i = count - 1
  agreement_before(query, pattern, i)
    + query.level(0, i) * half_fold(pattern, 0, i)
    + query.level(1, i) * half_fold(pattern, 1, i)
    + query.level(2, i) * half_fold(pattern, 2, i)
    + query.level(3, i) * half_fold(pattern, 3, i)
}

proof fn a_row_adds_to_agreement(query: Query, pattern: Tile, y: Part) {
  claim agreement_before(query, pattern, 4 * y + 4)
    == agreement_before(query, pattern, 4 * y)
      + query.row_with(pattern, 0, y)
      + query.row_with(pattern, 1, y)
      + query.row_with(pattern, 2, y)
      + query.row_with(pattern, 3, y)
}

// Each of the four pixels is +1 or -1, so it agrees with its number by no more than that one's
// size.
proof fn spread_bounds_four_pixels(pattern: Tile, i: Place, a: Int, b: Int, c: Int, d: Int) {
  claim 2 * (
    a * half_fold(pattern, 0, i) + b * half_fold(pattern, 1, i) + c * half_fold(pattern, 2, i)
      + d * half_fold(pattern, 3, i)
  ) <= spread_of(a, b, c, d)
}

proof fn rest_is_within_spreads(query: Query, slopes: [Int; 4], pattern: Tile, count: Int) {
  require 0 <= count <= 16
  decreases count
  claim 2 * grains_per_cost * agreement_before(query, pattern, count)
    <= spreads_before(query, slopes, count) + 2 * (
      slopes[0] * amount_in(pattern, 0, count) + slopes[1] * amount_in(pattern, 1, count)
        + slopes[2] * amount_in(pattern, 2, count) + slopes[3] * amount_in(pattern, 3, count)
    )

  if count > 0 {
    i = count - 1
    rest_is_within_spreads(query, slopes, pattern, i)
    spread_bounds_four_pixels(
      pattern,
      i,
      rest_at(query, slopes, 0, i),
      rest_at(query, slopes, 1, i),
      rest_at(query, slopes, 2, i),
      rest_at(query, slopes, 3, i),
    )
  }
}

proof fn product_is_within_sizes(step: Int, steps: Int, amount: Int) {
  require step >= 0
  claim step * steps * amount <= step * (amount.abs() * steps.abs())
}

proof fn split_bounds_agreement(
  query: Query,
  split: [Steps; 4],
  step: Step,
  slopes: [Int; 4],
  amounts: u32,
  pattern: Tile,
) {
  require every part in 0..4 {
    slopes[part] == step * split[part] and unsigned_byte(amounts, part) == split[part].abs()
  }

  claim 2 * grains_per_cost * query.agreement_with(pattern)
    <= 2 * step * sizes_product(pattern, amounts) + spreads_before(query, slopes, 16)

  // The search adds the products up a part at a time, and the sketch a place at a time.
  a_row_adds_to_agreement(query, pattern, 0)
  a_row_adds_to_agreement(query, pattern, 1)
  a_row_adds_to_agreement(query, pattern, 2)
  a_row_adds_to_agreement(query, pattern, 3)
  prove query.agreement_with(pattern) == agreement_before(query, pattern, 16)
  rest_is_within_spreads(query, slopes, pattern, 16)
  prove every part in 0..4 {
    slopes[part] * amount_in(pattern, part, 16)
      <= step * (amount_in(pattern, part, 16).abs() * signed_byte(amounts, part))
  } by {
    product_is_within_sizes(step, split[part], amount_in(pattern, part, 16))
  }
}

proof fn posing_signs_an_amount(pattern: Tile, pose: Pose, part: Part, count: Int) {
  require 0 <= count <= 16
  decreases count
  claim amount_in(pose.apply(pattern), part, count)
    == search.signed(amount_in(pattern, part, count), pose, part)

  if count > 0 {
    posing_signs_an_amount(pattern, pose, part, count - 1)
    search.posing_signs_a_number(pattern, pose, part, count - 1)
  }
}

proof fn sketches_bound_every_pose(query: Query, outline: QuerySketch, other: TileSketch) {
  require outline.bounds(query)

  spec most = outline.step * products(other.amounts, outline.amounts) + outline.rest
  claim grains_per_cost * query.best_agreement(other.tile) <= most

  unfold outline.bounds(query)
  search.best_pose_is_found(query, other.tile)
  prove every pose: Pose {
    grains_per_cost * query.agreement_with(pose.apply(other.tile)) <= most
  } by {
    prove every part in 0..4 {
      amount_in(pose.apply(other.tile), part, 16).abs() == unsigned_byte(other.amounts, part)
    } by {
      posing_signs_an_amount(other.tile, pose, part, 16)
    }
  }
}

pub proof fn cost_rounds_little(energy: Energy, weight: Weight, agreement: i32, limit: F32) {
  require 0 <= agreement <= 16_384, limit <= 1e6, energy * weight - F32(agreement) <= limit
  claim F64(energy) * F64(weight) <= F64(limit) + F64(agreement) + 0.2
}

proof fn whole_numbers_keep_the_bound(steps: Int, step: Int, energy: F64, weight: F64, most: Int) {
  require 0 <= steps <= 1 << 20,
    0 <= step <= 1 << 30,
    0.0 <= energy <= 1000.0,
    0.0 <= weight <= 1e34,
    most.abs() <= 1_100_000
  require F64(steps) <= energy * 80.00001,
    F64(step) <= weight * 409.6001,
    energy * weight <= F64(most) + 0.3
  claim steps * step <= grains_per_cost * (most + 1)
}

proof fn rounding_is_made_up_for(energy: Energy, weight: Weight, agreement: i32, limit: F32) {
  require 0 <= agreement <= 16_384,
    limit <= highest_limit,
    energy * weight - F32(agreement) <= limit
  claim steps_in(energy) * step_for(weight) <= grains_per_cost * (whole_limit(limit) + agreement)

  cost_rounds_little(energy, weight, agreement, limit)
  most = whole_limit(limit) - 1 + agreement
  prove F64(steps_in(energy)) <= F64(energy) * 80.00001
  prove F64(step_for(weight)) <= F64(weight) * 409.6001
  prove F64(limit) <= F64(whole_limit(limit) - 1)
  prove F64(energy) * F64(weight) <= F64(most) + 0.3
  whole_numbers_keep_the_bound(steps_in(energy), step_for(weight), F64(energy), F64(weight), most)
}
