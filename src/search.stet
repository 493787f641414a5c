// Compares a demand with sixteen tiles at a time, in all eight poses, with vector instructions.
//
// Flips move each pixel around a group of four. Folding such a group into its sum and three
// differences splits a plane into four parts of 16 numbers, and a flip only changes the signs of
// whole parts. Inversion changes the sign of all four. So one dot product of 64 bytes, kept as
// four partial sums, gives the cost of all eight poses.
//
// Each lane holds a different tile, so nothing is added across lanes.
//
// A sum here has at most 64 products of two bytes, so none of the wrapping operators ever wraps.

import cpu/simd512
import ./array
import ./demand { Demand }
import ./shade { Plane }
import ./tile { Tile, side }

pub const lanes = 16

// Returns the four parts, one after another. The second and fourth change sign under a horizontal
// flip, and the last two under a vertical one.
pub inline fn fold(plane: Plane) -> Plane {
  var parts = [F32(0); 64]
  for i in 0..16 {
    spot = i / 4 * side + i % 4
    (top_left, top_right) = (plane[spot], plane[spot ^ 7])
    (low_left, low_right) = (plane[spot ^ 56], plane[spot ^ 63])
    parts[i] = (top_left + top_right) + (low_left + low_right)
    parts[16 + i] = (top_left - top_right) + (low_left - low_right)
    parts[32 + i] = (top_left + top_right) - (low_left + low_right)
    parts[48 + i] = (top_left - top_right) - (low_left - low_right)
  }

  parts
}

// Half of a folded tile's number is from -2 to 2. This is added to it, since the instruction that
// multiplies bytes needs one side to be unsigned.
const offset = 2

// A folded demand, with four signed bytes in each word. `corrections` cancel `offset` in each part.
pub data Query { words: [u32; 16] = [0; 16], corrections: [i32; 4] = [0; 4], weight: F32 = 0.0 }

// Scales a demand so that its pull fills a byte, which doesn't change the order of its costs.
// Rounding may, so a search can choose the second of two tiles that cost nearly the same.
pub simd fn Query.of(wanted: Demand) -> Query {
  simd512.enable()

  parts = fold(wanted.pull)
  var sizes = [F32(0); 64], levels = [i32(0); 64], bytes = [u8(0); 64]
  for k in 0..64 { sizes[k] = parts[k].abs() }
  largest = demand.largest(sizes)
  scale: F32 = if largest > 1e-20 { 127.0 / largest } else { 1.0 }
  for k in 0..64 {
    levels[k] = i32((parts[k] * scale).round().to_int_clamped(-127, 127))
  }

  for k in 0..64 { bytes[k] = u8.wrap(levels[k]) }

  var words = [u32(0); 16], corrections = [i32(0); 4]
  for k in 0..16 {
    words[k] = u32(bytes[4 * k])
      | (u32(bytes[4 * k + 1]) << 8)
      | (u32(bytes[4 * k + 2]) << 16)
      | (u32(bytes[4 * k + 3]) << 24)
  }

  for part in 0..4 {
    var total = i32(0)
    for k in 0..16 { total = total +% levels[16 * part + k] }
    corrections[part] = total *% -offset
  }

  Query { words, corrections, weight: wanted.weight * scale }
}

// Returns the rounded pull, still folded.
pub inline fn Query.levels(self) -> Plane {
  var bytes = [i8(0); 64], levels = [F32(0); 64]
  for k in 0..64 { bytes[k] = i8.wrap(@words[k / 4] >> (8 * (k % 4))) }
  for k in 0..64 { levels[k] = F32(i32(bytes[k])) }
  levels
}

// Sixteen folded tiles. A row has the four bytes of each that meet one word of a Query.
pub type Rows = [[u32; lanes]; 16]

// Four pixels as a byte each, starting from the tile's left edge or its right.
const from_left: [u32; 16] =
  array.filled_by(n => u32(n / 8 + n / 4 % 2 * 0x100 + n / 2 % 2 * 0x1_0000 + n % 2 * 0x100_0000))

const from_right: [u32; 16] = array.map(from_left, word => word.swap_bytes())

pub inline fn fold_tiles(tiles: [Tile; lanes]) -> Rows {
  offsets: u32 = offset * 0x0101_0101
  var tops = [u32(0); lanes], lows = [u32(0); lanes], rows = [[u32(0); lanes]; 16]
  for k in 0..lanes {
    (tops[k], lows[k]) = (u32(tiles[k] >> 32), u32.wrap(tiles[k]))
  }

  for y in 0..4 {
    for k in 0..lanes {
      (top, low) = (tops[k] >> (24 - 8 * y), lows[k] >> (8 * y))
      (top_left, top_right) = (from_left[(top >> 4) & 15], from_right[top & 15])
      (low_left, low_right) = (from_left[(low >> 4) & 15], from_right[low & 15])
      rows[y][k] = (top_left +% top_right) +% (low_left +% low_right)
      rows[4 + y][k] = offsets +% (top_left +% low_left) -% (top_right +% low_right)
      rows[8 + y][k] = offsets +% (top_left +% top_right) -% (low_left +% low_right)
      rows[12 + y][k] = offsets +% (top_left +% low_right) -% (top_right +% low_left)
    }
  }

  rows
}

// Adds the four products of each lane's unsigned and signed bytes to its sum, in one instruction.
pub inline fn add_products(edit sums: [i32; lanes], unsigned: [u32; lanes], signed: [u32; lanes]) {
  var a = [u8(0); 4 * lanes], b = [i8(0); 4 * lanes]
  for k in 0..4 * lanes { a[k] = u8.wrap(unsigned[k / 4] >> (8 * (k % 4))) }
  for k in 0..4 * lanes { b[k] = i8.wrap(signed[k / 4] >> (8 * (k % 4))) }
  for k in 0..lanes {
    sums[k] = sums[k] +% (
      i32(a[4 * k]) * i32(b[4 * k]) + i32(a[4 * k + 1]) * i32(b[4 * k + 1])
        + i32(a[4 * k + 2]) * i32(b[4 * k + 2]) + i32(a[4 * k + 3]) * i32(b[4 * k + 3])
    )
  }
}

// Returns each tile's dot product with the query, in its four parts.
pub inline fn Query.parts(self, rows: Rows) -> [[i32; lanes]; 4] {
  var parts = [[i32(0); lanes]; 4]
  for part in 0..4 {
    var sums = [@corrections[part]; lanes]
    for y in 0..4 {
      add_products(edit sums, rows[4 * part + y], [@words[4 * part + y]; lanes])
    }

    parts[part] = sums
  }

  parts
}

// Returns each tile's cost in its best pose.
pub inline fn Query.costs(self, rows: Rows, energies: [F32; lanes]) -> [F32; lanes] {
  parts = @parts(rows)
  var costs = [F32(0); lanes]
  for k in 0..lanes {
    agreement = best_agreement(parts[0][k], parts[1][k], parts[2][k], parts[3][k])
    costs[k] = energies[k] * @weight - F32(agreement)
  }

  costs
}

// Returns the largest of the eight sums that the poses make of the four parts.
inline fn best_agreement(even: i32, odd_across: i32, odd_down: i32, odd_both: i32) -> i32 {
  as_is = magnitude(even +% odd_across) +% magnitude(odd_down +% odd_both)
  mirrored = magnitude(even -% odd_across) +% magnitude(odd_down -% odd_both)
  max(as_is, mirrored)
}

pub inline fn magnitude(n: i32) -> i32 {
  if n < 0 { 0 -% n } else { n }
}

data Block { rows: Rows, energies: [F32; lanes], positions: [u32; lanes] }

// Some of a set's tiles, folded and ready to be searched.
pub type Catalog { blocks: List<Block> }

// `positions` are in rising order. The last block is filled up by repeating the last tile.
pub fn Catalog.of(tiles: [Tile], positions: [Size]) -> Catalog {
  Catalog {
    blocks: positions.chunks(lanes).map(members => {
      padded: [u32; lanes] = array.filled_by(k => u32(members[min(k, members.size - 1)]))
      patterns = array.map(padded, position => tiles[position])
      Block {
        rows: fold_tiles(patterns),
        energies: array.map(patterns, pattern => demand.energy(pattern)),
        positions: padded,
      }
    }),
  }
}

pub fn Catalog.is_empty(self) -> Bool { @blocks.is_empty() }

pub const no_tile = u32.max_value()

pub data Match { position: u32 = no_tile, cost: F32 = F32.infinity() }

pub fn Match.beats(self, other: Match) -> Bool {
  (@cost < other.cost) | ((@cost == other.cost) & (@position < other.position))
}

// Returns the cheapest tile, or the first of those that cost the same.
pub simd fn Catalog.best(self, query: Query) -> Match {
  simd512.enable()

  var positions = [no_tile; lanes], least = [F32.infinity(); lanes]
  for block in @blocks {
    costs = query.costs(block.rows, block.energies)
    for k in 0..lanes {
      positions[k] = if costs[k] < least[k] { block.positions[k] } else { positions[k] }
      least[k] = if costs[k] < least[k] { costs[k] } else { least[k] }
    }
  }

  var half = [F32(0); 8], quarter = [F32(0); 4], position = no_tile
  for k in 0..8 { half[k] = smaller(least[k], least[8 + k]) }
  for k in 0..4 { quarter[k] = smaller(half[k], half[4 + k]) }
  cost = smaller(smaller(quarter[0], quarter[2]), smaller(quarter[1], quarter[3]))
  for k in 0..lanes {
    position = min(position, if least[k] == cost { positions[k] } else { no_tile })
  }

  Match { position, cost }
}

inline fn smaller(a: F32, b: F32) -> F32 {
  if a < b { a } else { b }
}
