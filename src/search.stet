// Compares every demand with every tile, in all eight poses, with vector instructions.
//
// Flips move each pixel around a group of four. Folding such a group into its sum and three
// differences splits a plane into four parts of 16 numbers, and a flip only changes the signs of
// whole parts. Inversion changes the sign of all four. So one dot product of 64 bytes, kept as
// four partial sums, gives the cost of all eight poses.
//
// Each lane holds a different demand, so nothing is ever added across lanes.

import parallel
import cpu/simd512
import ./demand { Demand }
import ./shade { Plane }
import ./tile { Tile, side }

const lanes = 16

// A task passes this many tiles over this many demands at a time, so both stay in its core's cache.
const tiles_per_block = 2048
const demands_per_task = 8 * lanes

// Returns the position of the cheapest tile for each demand. Pulls are rounded to 8 bits, so it
// may choose the second of two that cost nearly the same.
pub fn best_tiles(demands: [Demand], tiles: [Tile]) -> List<u32> {
  require tiles.size >= 1

  search(demands, tiles, skips_own: false)
}

// The same, but a demand can't have the tile that's at its own position.
pub fn best_other_tiles(demands: [Demand], tiles: [Tile]) -> List<u32> {
  require tiles.size >= 2

  search(demands, tiles, skips_own: true)
}

fn search(demands: [Demand], tiles: [Tile], skips_own: Bool) -> List<u32> {
  candidates = parallel.map(tiles, pattern => Candidate.of(pattern))
  var found = List.filled(demands.size, no_tile)
  found.parallel_chunks(demands_per_task, (first, edit part) => {
    var batches = List.filled(part.size.ceil_div(lanes), Batch {})
    for i in 0..part.size {
      own = if skips_own { u32(first + i) } else { no_tile }
      batches[i / lanes].load(i % lanes, demands[first + i], own)
    }

    for start in 0..candidates.size by tiles_per_block {
      block = candidates[start..min(start + tiles_per_block, candidates.size)]
      for edit batch in batches { scan(edit batch, block, u32(start)) }
    }

    for i in 0..part.size { part[i] = batches[i / lanes].best[i % lanes] }
  })

  found
}

// Returns the four parts, one after another. The second and fourth change sign under a horizontal
// flip, and the last two under a vertical one.
fn fold(plane: Plane) -> Plane {
  var parts = [F32(0); 64]
  for i in 0..16 {
    spot = i / 4 * side + i % 4
    (top_left, top_right) = (plane[spot], plane[spot ^ 7])
    (low_left, low_right) = (plane[spot ^ 56], plane[spot ^ 63])
    parts[i] = (top_left + top_right) + (low_left + low_right)
    parts[16 + i] = (top_left - top_right) + (low_left - low_right)
    parts[32 + i] = (top_left + top_right) - (low_left + low_right)
    parts[48 + i] = (top_left - top_right) - (low_left - low_right)
  }

  parts
}

// Half of a folded tile's number is from -2 to 2. This is added to it, since the instruction that
// multiplies bytes needs one side to be unsigned.
const offset = 2

// A folded tile, with four bytes in each word.
data Candidate { words: [u32; 16], energy: F32 }

fn Candidate.of(pattern: Tile) -> Candidate {
  var words = [u32(0); 16]
  for i, value in fold(demand.signs(pattern)) {
    level = value.to_int(-4, 4) else panic("it's a sum of four signs")
    words[i / 4] |= u32(level / 2 + offset) << (8 * (i % 4))
  }

  Candidate { words, energy: demand.energy(pattern) }
}

const no_tile = u32.max_value()

// Sixteen folded demands, and the best tile so far for each. A row of `pulls` has the four bytes
// of each lane that meet one word of a Candidate.
data Batch {
  pulls: [[i8; 4 * lanes]; 16] = [[0; 4 * lanes]; 16],
  corrections: [[i16; 2 * lanes]; 4] = [[0; 2 * lanes]; 4],  // These cancel `offset` in each part.
  weights: [F32; lanes] = [0.0; lanes],
  skipped: [u32; lanes] = [no_tile; lanes],
  best: [u32; lanes] = [no_tile; lanes],
  best_costs: [F32; lanes] = [F32.infinity(); lanes],
}

// Scales a demand so that its pull fills a byte, which doesn't change the order of its costs.
fn Batch.load(edit self, lane: Int, wanted: Demand, skipped: u32) {
  parts = fold(wanted.pull)
  var largest = F32(0)
  for value in parts { largest = max(largest, value.abs()) }
  scale: F32 = if largest > 1e-20 { 127.0 / largest } else { 1.0 }
  for i, value in parts {
    level = (value * scale).round().to_int(-127, 127) else panic("it was scaled to fit")
    @pulls[i / 4][4 * lane + i % 4] = i8(level)
    @corrections[i / 16][2 * lane] -= i16(offset * level)
  }

  @weights[lane] = wanted.weight * scale
  @skipped[lane] = skipped
}

// A part is 16 products of at most 4 * 127, so none of the wrapping operators here ever wraps.
simd fn scan(edit batch: Batch, candidates: [Candidate], first_position: u32) {
  simd512.enable()

  pulls = batch.pulls
  corrections = batch.corrections
  weights = batch.weights
  skipped = batch.skipped
  var best = batch.best, best_costs = batch.best_costs
  for i in 0..candidates.size {
    var parts = [[i32(0); lanes]; 4]
    for part in 0..4 {
      var sums = copy corrections[part]
      for row in 0..4 {
        add_products(edit sums, candidates[i].words[4 * part + row], pulls[4 * part + row])
      }

      for k in 0..lanes { parts[part][k] = i32(sums[2 * k]) + i32(sums[2 * k + 1]) }
    }

    position = first_position +% u32.wrap(i)
    for k in 0..lanes {
      agreement = best_agreement(parts[0][k], parts[1][k], parts[2][k], parts[3][k])
      cost = candidates[i].energy * weights[k] - F32(agreement)
      is_better = (cost < best_costs[k]) & (position != skipped[k])
      best[k] = if is_better { position } else { best[k] }
      best_costs[k] = if is_better { cost } else { best_costs[k] }
    }
  }

  batch.best = best
  batch.best_costs = best_costs
}

// Multiplies a word's four bytes by each lane's four, and adds them in pairs. The clamp never
// takes effect, but it makes this the single instruction pmaddubsw.
inline fn add_products(edit sums: [i16; 2 * lanes], word: u32, row: [i8; 4 * lanes]) {
  var words = [u32(0); lanes], bytes = [u8(0); 4 * lanes]
  for k in 0..lanes { words[k] = word }
  for k in 0..4 * lanes { bytes[k] = u8.wrap(words[k / 4] >> (8 * (k % 4))) }
  for k in 0..2 * lanes {
    pair = i32(bytes[2 * k]) * i32(row[2 * k]) + i32(bytes[2 * k + 1]) * i32(row[2 * k + 1])
    sums[k] = sums[k] +% i16(pair.clamp(-32768, 32767))
  }
}

// Returns the largest of the eight sums that the poses make of the four parts.
inline fn best_agreement(even: i32, odd_across: i32, odd_down: i32, odd_both: i32) -> i32 {
  as_is = magnitude(even +% odd_across) +% magnitude(odd_down +% odd_both)
  mirrored = magnitude(even -% odd_across) +% magnitude(odd_down -% odd_both)
  max(as_is, mirrored)
}

inline fn magnitude(n: i32) -> i32 {
  if n < 0 { 0 -% n } else { n }
}
