// Compares a demand with sixteen tiles at a time, in all eight poses, with vector instructions.
//
// Flips move each pixel around a group of four. Folding such a group into its sum and three
// differences splits a plane into four parts of 16 numbers, and a flip only changes the signs of
// whole parts. Inversion changes the sign of all four. So one dot product of 64 bytes, kept as
// four partial sums, gives the cost of all eight poses.
//
// Each tile has two lanes side by side, which work on two of its parts. That takes half as many
// loads of the demand as a lane for each tile would.
//
// The wrapping operators and clamps are there to get single instructions. The claims compare each
// step with exact arithmetic, which shows that none of them ever takes effect.

part proofs/search

import cpu/simd512
import ./array
import ./demand { Demand }
import ./shade { Plane }
import ./tile { Pose, Tile, side }

pub const lanes = 16

// Returns the four parts, one after another. The second and fourth change sign under a horizontal
// flip, and the last two under a vertical one.
pub inline fn fold(plane: Plane) -> Plane {
  var parts = [F32(0); 64]
  for i in 0..16 {
    spot = i / 4 * side + i % 4
    (top_left, top_right) = (plane[spot], plane[spot ^ 7])
    (low_left, low_right) = (plane[spot ^ 56], plane[spot ^ 63])
    parts[i] = (top_left + top_right) + (low_left + low_right)
    parts[16 + i] = (top_left - top_right) + (low_left - low_right)
    parts[32 + i] = (top_left + top_right) - (low_left + low_right)
    parts[48 + i] = (top_left - top_right) - (low_left - low_right)
  }

  parts
}

// Half of a folded tile's number is from -2 to 2. This is added to it, since the instruction that
// multiplies bytes needs one side to be unsigned.
const offset = 2

// A folded demand. Each half of a word has four signed bytes of one part. Each half of a correction
// cancels `offset` in one part.
pub type Query {
  words: [u64; 8] = [0; 8],
  corrections: [u64; 2] = [0; 2],
  pub readonly weight: Weight = 0.0,
}
  claim every part in 0..4 {
    i32.wrap(half_of(@corrections[part / 2], part % 2)) == -2 * total_level(@words, part)
  }

// These ranges are far wider than any real value, and keep the floats in the proofs finite.
pub type Weight = F32 where 0.0 <= it <= 1e33
pub type Energy = F32 where 0.0 <= it <= 1000.0

pub const no_query = Query {}

// One of the 16 numbers in a part of the rounded pull.
pub spec fn Query.level(self, part: Part, i: Place) -> Int { level_in(@words, part, i) }

pub type Part = Int where 0 <= it < 4
pub type Place = Int where 0 <= it < 16

// Half of one of the 16 numbers in a part of a tile's fold, with +1 for ink and -1 for paper.
pub spec fn half_fold(pattern: Tile, part: Part, i: Place) -> Int {
  opaque

  claim -2 <= result <= 2

  (x, y) = (i % 4, i / 4)
  (top_left, top_right) = (ink_at(pattern, x, y), ink_at(pattern, 7 - x, y))
  (low_left, low_right) = (ink_at(pattern, x, 7 - y), ink_at(pattern, 7 - x, 7 - y))
  match part {
    0 => top_left + top_right + low_left + low_right - 2
    1 => top_left - top_right + low_left - low_right
    2 => top_left + top_right - low_left - low_right
    else => top_left - top_right - low_left + low_right
  }
}

pub spec fn ink_at(pattern: Tile, x: Int, y: Int) -> Int {
  Int(0 <= 8 * y + x < 64 and tile.has_ink(pattern, 8 * y + x))
}

// The dot product of one part of the pull with the same part of a tile.
pub spec fn Query.part_with(self, pattern: Tile, part: Part) -> Int {
  @row_with(pattern, part, 0)
    + @row_with(pattern, part, 1)
    + @row_with(pattern, part, 2)
    + @row_with(pattern, part, 3)
}

pub spec fn Query.row_with(self, pattern: Tile, part: Part, y: Part) -> Int {
  opaque

  claim -1024 <= result <= 1024

  @level(part, 4 * y) * half_fold(pattern, part, 4 * y)
    + @level(part, 4 * y + 1) * half_fold(pattern, part, 4 * y + 1)
    + @level(part, 4 * y + 2) * half_fold(pattern, part, 4 * y + 2)
    + @level(part, 4 * y + 3) * half_fold(pattern, part, 4 * y + 3)
}

// Returns where a folded number is among a Query's bytes.
fn byte_for(number: Int) -> Int {
  number / 32 * 32 + number % 16 / 4 * 8 + number / 16 % 2 * 4 + number % 4
}

fn number_at(byte: Int) -> Int {
  byte / 32 * 32 + byte / 4 % 2 * 16 + byte % 32 / 8 * 4 + byte % 4
}

// How well a tile suits the pull as it stands.
pub spec fn Query.agreement_with(self, pattern: Tile) -> Int {
  @part_with(pattern, 0) + @part_with(pattern, 1) + @part_with(pattern, 2) + @part_with(pattern, 3)
}

pub spec fn Query.best_agreement(self, pattern: Tile) -> Int {
  claim 0 <= result <= 16_384

  best_of(
    @part_with(pattern, 0),
    @part_with(pattern, 1),
    @part_with(pattern, 2),
    @part_with(pattern, 3),
  )
}

// Four parts give the agreement of the best of all eight poses.
pub proof fn best_pose_is_found(query: Query, pattern: Tile) {
  claim every pose: Pose {
    query.agreement_with(pose.apply(pattern)) <= query.best_agreement(pattern)
  } by {
    posing_changes_signs(query, pattern, pose)
  }

  claim any pose: Pose {
    query.agreement_with(pose.apply(pattern)) == query.best_agreement(pattern)
  } by {
    (a, b) = (query.part_with(pattern, 0), query.part_with(pattern, 1))
    (c, d) = (query.part_with(pattern, 2), query.part_with(pattern, 3))
    horizontal = (a - b).abs() + (c - d).abs() > (a + b).abs() + (c + d).abs()
    (top, low) = if horizontal { (a - b, c - d) } else { (a + b, c + d) }
    best = Pose {
      flip: tile.Flip { horizontal, vertical: (top < 0) != (low < 0) },
      is_inverted: top < 0,
    }

    posing_changes_signs(query, pattern, best)
    prove query.agreement_with(best.apply(pattern)) == query.best_agreement(pattern)
  }
}

// What a tile costs in its best pose.
pub spec fn Query.cost_of(self, pattern: Tile, energy: F32) -> F32 {
  energy * @weight - F32(i32(@best_agreement(pattern)))
}

// Scales a demand so that its pull fills a byte, which doesn't change the order of its costs.
// Rounding may, so a search can choose the second of two tiles that cost nearly the same.
pub simd fn Query.of(wanted: Demand) -> Query {
  simd512.enable()

  parts = fold(wanted.pull)
  var sizes = [F32(0); 64], levels = [i32(0); 64]
  for k in 0..64 { sizes[k] = parts[k].abs() }
  largest = demand.largest(sizes)
  scale: F32 = if largest > 1e-20 { 127.0 / largest } else { 1.0 }
  for k in 0..64 {
    levels[k] = i32((parts[k] * scale).round().to_int_clamped(-127, 127))
  }

  Query.of_levels(levels, wanted.weight * scale)
}

inline fn Query.of_levels(levels: [i32; 64], weight: Weight) -> Query {
  proved require every level in levels { -127 <= level <= 127 }
  claim every part in 0..4 {
    every i in 0..16 { result.level(part, i) == levels[16 * part + i] }
  }

  var bytes = [u8(0); 64], halves = [u32(0); 16], words = [u64(0); 8], totals = [u32(0); 4]
  for k in 0..64 { bytes[k] = u8.wrap(levels[number_at(k)]) }
  for k in 0..16 {
    halves[k] = u32(bytes[4 * k])
      | (u32(bytes[4 * k + 1]) << 8)
      | (u32(bytes[4 * k + 2]) << 16)
      | (u32(bytes[4 * k + 3]) << 24)
  }

  for k in 0..8 { words[k] = joined(halves[2 * k], halves[2 * k + 1]) }

  for part in 0..4 {
    var total = i32(0)
    for k in 0..16 { total = total +% levels[16 * part + k] }
    totals[part] = u32.wrap(total *% -offset)
  }

  Query { words, corrections: [joined(totals[0], totals[1]), joined(totals[2], totals[3])], weight }
}

inline fn joined(low: u32, high: u32) -> u64 {
  claim half_of(result, 0) == low and half_of(result, 1) == high

  u64(low) | (u64(high) << 32)
}

// Returns the rounded pull, still folded.
pub inline fn Query.levels(self) -> [i32; 64] {
  claim every part in 0..4 {
    every i in 0..16 { result[16 * part + i] == @level(part, i) }
  }

  var bytes = [i8(0); 64], levels = [i32(0); 64]
  for k in 0..64 { bytes[k] = i8.wrap(@words[k / 8] >> (8 * (k % 8))) }
  for k in 0..64 { levels[k] = i32(bytes[byte_for(k)]) }
  levels
}

// Sixteen folded tiles. Two rows meet each word of a Query, with eight of the tiles in each.
pub type Rows = [[u32; lanes]; 16]

// Four pixels as a byte each, starting from the tile's left edge or its right.
const from_left: [u32; 16] =
  array.filled_by(n => u32(n / 8 + n / 4 % 2 * 0x100 + n / 2 % 2 * 0x1_0000 + n % 2 * 0x100_0000))

const from_right: [u32; 16] = array.map(from_left, word => word.swap_bytes())

pub inline fn fold_tiles(tiles: [Tile; lanes]) -> Rows {
  claim are_folded(result, tiles)

  var tops = [u32(0); lanes], lows = [u32(0); lanes], rows = [[u32(0); lanes]; 16]
  for k in 0..lanes {
    (tops[k], lows[k]) = (u32(tiles[k] >> 32), u32.wrap(tiles[k]))
  }

  for y in 0..4 {
    for k in 0..lanes {
      invariant every row in 0..16 {
        every t in 0..lanes {
          if row % 4 < y or (row % 4 == y and t < k) {
            is_folded_row(rows[row][t], tiles[t], row / 4, row % 4)
          }
        }
      }

      parts = fold_row(tops[k], lows[k], y)
      proof row_is_folded(tiles[k], y)
      (rows[y][k], rows[4 + y][k], rows[8 + y][k], rows[12 + y][k]) = parts
    }
  }

  var paired = [[u32(0); lanes]; 16]
  for i in 0..16 {
    first = i / 8 * 8 + i % 8 / 2
    for k in 0..lanes {
      member = k / 4 * 4 + i % 2 * 2 + k % 4 / 2
      paired[i][k] = if k % 2 == 0 { rows[first][member] } else { rows[first + 4][member] }
    }
  }

  paired
}

// Returns one row of each of the four parts, given a tile's top and bottom halves.
inline fn fold_row(tops: u32, lows: u32, y: Part) -> (u32, u32, u32, u32) {
  offsets: u32 = offset * 0x0101_0101
  (top, low) = (tops >> (24 - 8 * y), lows >> (8 * y))
  (top_left, top_right) = (from_left[(top >> 4) & 15], from_right[top & 15])
  (low_left, low_right) = (from_left[(low >> 4) & 15], from_right[low & 15])
  (
    (top_left +% top_right) +% (low_left +% low_right),
    offsets +% (top_left +% low_left) -% (top_right +% low_right),
    offsets +% (top_left +% top_right) -% (low_left +% low_right),
    offsets +% (top_left +% low_right) -% (top_right +% low_left),
  )
}

// Adds the four products of each lane's unsigned and signed bytes to its sum, in one instruction.
pub inline fn add_products(edit sums: [i32; lanes], unsigned: [u32; lanes], signed: [u32; lanes]) {
  claim every k in 0..lanes {
    sums[k] == (old sums)[k] +% i32(products(unsigned[k], signed[k]))
  }

  var a = [u8(0); 4 * lanes], b = [i8(0); 4 * lanes]
  for k in 0..4 * lanes { a[k] = u8.wrap(unsigned[k / 4] >> (8 * (k % 4))) }
  for k in 0..4 * lanes { b[k] = i8.wrap(signed[k / 4] >> (8 * (k % 4))) }
  for k in 0..lanes {
    sums[k] = sums[k] +% (
      i32(a[4 * k]) * i32(b[4 * k]) + i32(a[4 * k + 1]) * i32(b[4 * k + 1])
        + i32(a[4 * k + 2]) * i32(b[4 * k + 2]) + i32(a[4 * k + 3]) * i32(b[4 * k + 3])
    )
  }
}

// This is `add_products` for a row of tiles. Their bytes are at most 4, so the mask changes
// nothing, but it shows that two products fit in 16 bits.
inline fn plain_add_row(edit sums: [i32; lanes], row: [u32; lanes], signed: [u32; lanes]) {
  claim have_added(sums, old sums, row, signed)

  var small = [u32(0); lanes]
  for k in 0..lanes { small[k] = row[k] & 0x0707_0707 }
  add_products(edit sums, small, signed)
}

// Most processors without AVX-512 lack the instruction for `add_products`. For them, adding the
// products in pairs takes half as long as widening each one.
inline fn add_row(edit sums: [i32; lanes], row: [u32; lanes], signed: [u32; lanes]) {
  claim same as plain_add_row
  claim have_added(sums, old sums, row, signed)

  if has_avx512() { return plain_add_row(edit sums, row, signed) }
  var small = [u32(0); lanes], a = [u8(0); 4 * lanes], b = [i8(0); 4 * lanes]
  for k in 0..lanes { small[k] = row[k] & 0x0707_0707 }
  for k in 0..4 * lanes { a[k] = u8.wrap(small[k / 4] >> (8 * (k % 4))) }
  for k in 0..4 * lanes { b[k] = i8.wrap(signed[k / 4] >> (8 * (k % 4))) }

  // The clamp never takes effect, but it makes this the single instruction pmaddubsw.
  var pairs = [i16(0); 2 * lanes]
  for k in 0..2 * lanes {
    pair = i32(a[2 * k]) * i32(b[2 * k]) + i32(a[2 * k + 1]) * i32(b[2 * k + 1])
    pairs[k] = i16(pair.clamp(-32_768, 32_767))
  }

  for k in 0..lanes {
    sums[k] = sums[k] +% (i32(pairs[2 * k]) + i32(pairs[2 * k + 1]))
  }
}

inline fn repeat_halves(word: u64) -> [u32; lanes] {
  claim every k in 0..lanes { result[k] == half_of(word, k % 2) }

  words = [word; lanes / 2]
  var halves = [u32(0); lanes]
  for k in 0..lanes { halves[k] = u32.wrap(words[k / 2] >> (32 * (k % 2))) }
  halves
}

// Two small numbers for each tile.
pub type Pairs = [i16; 2 * lanes]

// Returns each tile's dot product with the query: its first two parts, and then its last two.
pub inline fn Query.parts(self, rows: Rows) -> [Pairs; 2] {
  claim every tiles: [Tile; lanes] {
    if are_folded(rows, tiles) {
      every pair in 0..2 {
        every k in 0..2 * lanes {
          result[pair][k] == @part_with(tiles[k / 2], 2 * pair + k % 2)
        }
      }
    }
  }

  var parts = [[i16(0); 2 * lanes]; 2]
  for pair in 0..2 { parts[pair] = @pair_of_parts(rows, pair) }
  parts
}

inline fn Query.pair_of_parts(self, rows: Rows, pair: Int) -> Pairs {
  require 0 <= pair < 2
  claim every tiles: [Tile; lanes] {
    if are_folded(rows, tiles) {
      every k in 0..2 * lanes { result[k] == @part_with(tiles[k / 2], 2 * pair + k % 2) }
    }
  }

  corrections = repeat_halves(@corrections[pair])
  var first = [i32(0); lanes], second = [i32(0); lanes], parts = [i16(0); 2 * lanes]
  for k in 0..lanes {
    (first[k], second[k]) = (i32.wrap(corrections[k]), i32.wrap(corrections[k]))
  }

  for y in 0..4 {
    invariant every tiles: [Tile; lanes] {
      if are_folded(rows, tiles) {
        every k in 0..lanes {
          first[k] == @sum_before(tiles[member_at(0, k)], 2 * pair + k % 2, y)
            and second[k] == @sum_before(tiles[member_at(1, k)], 2 * pair + k % 2, y)
        }
      }
    }

    words = repeat_halves(@words[4 * pair + y])
    add_row(edit first, rows[8 * pair + 2 * y], words)
    add_row(edit second, rows[8 * pair + 2 * y + 1], words)
    proof rows_add_up(self, rows, pair, y)
  }

  // The clamp never takes effect, but it makes this the single instruction packssdw.
  for k in 0..2 * lanes {
    sum = if k % 8 < 4 { first[k / 8 * 4 + k % 4] } else { second[k / 8 * 4 + k % 4] }
    parts[k] = i16(sum.clamp(-32_768, 32_767))
  }

  parts
}

// Returns each tile's cost in its best pose, of the eight that give the four parts their signs.
pub inline fn Query.costs(self, rows: Rows, energies: [F32; lanes]) -> [F32; lanes] {
  claim every tiles: [Tile; lanes] {
    if are_folded(rows, tiles) {
      every k in 0..lanes { identical(result[k], @cost_of(tiles[k], energies[k])) }
    }
  }

  agreements = best_agreements(@parts(rows))
  var costs = [F32(0); lanes]
  for k in 0..lanes { costs[k] = energies[k] * @weight - F32(agreements[k]) }
  costs
}

inline fn best_agreements(parts: [Pairs; 2]) -> [i32; lanes] {
  claim every k in 0..lanes {
    result[k] == best_of(parts[0][2 * k], parts[0][2 * k + 1], parts[1][2 * k], parts[1][2 * k + 1])
  }

  var as_is = [i32(0); lanes], mirrored = [i32(0); lanes]
  for pair in 0..2 {
    var sums = [i32(0); lanes], differences = [i32(0); lanes]
    add_pair_products(edit sums, parts[pair], [1; 2 * lanes])
    add_pair_products(edit differences, parts[pair], plus_and_minus)
    for k in 0..lanes {
      as_is[k] = as_is[k] +% magnitude(sums[k])
      mirrored[k] = mirrored[k] +% magnitude(differences[k])
    }
  }

  for k in 0..lanes { as_is[k] = max(as_is[k], mirrored[k]) }
  as_is
}

const plus_and_minus: Pairs = array.filled_by(k => i16(1 - k % 2 * 2))

// Adds the dot product of each tile's two pairs to its sum, in one instruction.
pub inline fn add_pair_products(edit sums: [i32; lanes], a: Pairs, b: Pairs) {
  claim every k in 0..lanes {
    exact = (old sums)[k] + a[2 * k] * b[2 * k] + a[2 * k + 1] * b[2 * k + 1]
    if -(1 << 31) <= exact < 1 << 31 { sums[k] == exact }
  }

  for k in 0..lanes {
    sums[k] = sums[k] +% (i32(a[2 * k]) * i32(b[2 * k]) +% i32(a[2 * k + 1]) * i32(b[2 * k + 1]))
  }
}

inline fn magnitude(n: i32) -> i32 {
  if n < 0 { 0 -% n } else { n }
}

type Block {
  rows: Rows,
  energies: [F32; lanes],
  positions: [u32; lanes],
  tiles: ProofOnly<[Tile; lanes]>,
}
  claim are_folded(@rows, @tiles)

spec fn Block.cost_at(self, query: Query, k: Place) -> F32 {
  query.cost_of(@tiles[k], @energies[k])
}

// Some of a set's tiles, folded and ready to be searched.
pub type Catalog { blocks: List<Block> }

// `positions` are in rising order. The last block is filled up by repeating the last tile.
pub fn Catalog.of(tiles: [Tile], positions: [Size]) -> Catalog {
  Catalog { blocks: positions.chunks(lanes).map(members => Block.of(tiles, members)) }
}

fn Block.of(tiles: [Tile], members: [Size]) -> Block {
  padded: [u32; lanes] = array.filled_by(k => u32(members[min(k, members.size - 1)]))
  patterns = array.map(padded, position => tiles[position])
  Block {
    rows: fold_tiles(patterns),
    energies: array.map(patterns, pattern => demand.energy(pattern)),
    positions: padded,
    tiles: proof_only(patterns),
  }
}

pub fn Catalog.is_empty(self) -> Bool { @blocks.is_empty() }

pub const no_tile = u32.max_value()

pub data Match { position: u32 = no_tile, cost: F32 = F32.infinity() }

pub fn Match.beats(self, other: Match) -> Bool {
  (@cost < other.cost) | ((@cost == other.cost) & (@position < other.position))
}

// One of the tiles in lane k has this position and this cost.
spec fn Catalog.offers(self, query: Query, k: Place, position: u32, cost: F32) -> Bool {
  any block in @blocks {
    block.positions[k] == position and block.cost_at(query, k) == cost
  }
}

// Returns the cheapest tile, or the first of those that cost the same.
pub simd fn Catalog.best(self, query: Query) -> Match {
  claim every block in @blocks {
    every k in 0..lanes { not (block.cost_at(query, k) < result.cost) }
  }

  claim result.cost == F32.infinity()
    or any k in 0..lanes { @offers(query, k, result.position, result.cost) }

  simd512.enable()
  var positions = [no_tile; lanes], least = [F32.infinity(); lanes]
  for done, block in @blocks {
    invariant every k in 0..lanes {
      least[k] <= F32.infinity()
        and (least[k] == F32.infinity() or @offers(query, k, positions[k], least[k]))
    }

    invariant every earlier in @blocks[..done] {
      every k in 0..lanes { not (earlier.cost_at(query, k) < least[k]) }
    }

    costs = query.costs(block.rows, block.energies)
    for k in 0..lanes {
      positions[k] = if costs[k] < least[k] { block.positions[k] } else { positions[k] }
      least[k] = if costs[k] < least[k] { costs[k] } else { least[k] }
    }
  }

  var half = [F32(0); 8], quarter = [F32(0); 4], position = no_tile
  for k in 0..8 { half[k] = smaller(least[k], least[8 + k]) }
  for k in 0..4 { quarter[k] = smaller(half[k], half[4 + k]) }
  cost = smaller(smaller(quarter[0], quarter[2]), smaller(quarter[1], quarter[3]))
  prove every k in 0..lanes { cost <= least[k] }
  for k in 0..lanes {
    position = min(position, if least[k] == cost { positions[k] } else { no_tile })
  }

  Match { position, cost }
}

inline fn smaller(a: F32, b: F32) -> F32 {
  if a < b { a } else { b }
}
