// Compares every group's demand with every other group's tile, to find the one that could best
// stand in for its own. Each pair is compared by its sketches, and then in full if it could win.

import masks
import parallel
import cpu/simd512
import ./array
import ./demand { Demand }
import ./search { Match, Query, lanes, magnitude, no_tile }
import ./sketch { QuerySketch, TileSketch }
import ./tile { Tile }

// Returns the position of the cheapest tile for each demand, apart from the one at its own.
pub fn best_other_tiles(demands: [Demand], tiles: [Tile]) -> List<u32> {
  require tiles.size >= 2, demands.size == tiles.size

  sketches = parallel.map(tiles, pattern => TileSketch.of(pattern))
  order = sketch.arrange(sketches)
  blocks = blocks_of(order, tiles, sketches)
  var found = List.filled(order.size, Match {})
  found.parallel_chunks(seekers_per_task, (first, edit part) => {
    var seekers = Seekers {}
    for position in order[first..first + part.size] {
      query = Query.of(demands[position])
      seekers.add(position, query, QuerySketch.of(query, tiles[position]))
    }

    seekers.scan(blocks, (first + part.size / 2) / lanes)
    part.copy_from(seekers.found[..part.size])
  })

  var best = List.filled(order.size, no_tile)
  for i, position in order { best[position] = found[i].position }
  best
}

// Sixteen tiles. Spare lanes repeat the last of them, with `no_tile` as their position.
data Block {
  tiles: [Tile; lanes],
  energies: [F32; lanes],
  amounts: [u32; lanes],
  handicaps: [i32; lanes],
  positions: [u32; lanes],
}

fn blocks_of(positions: [u32], tiles: [Tile], sketches: [TileSketch]) -> List<Block> {
  parallel.filled_by(positions.size.ceil_div(lanes), number => {
    members = positions.chunk_up_to(number, lanes)
    padded: [u32; lanes] = array.filled_by(k => members[min(k, members.size - 1)])
    Block {
      tiles: array.map(padded, position => tiles[position]),
      energies: array.map(padded, position => sketches[position].energy),
      amounts: array.map(padded, position => sketches[position].amounts),
      handicaps: array.map(padded, position => sketches[position].handicap()),
      positions: array.filled_by(k => members.get(k) else no_tile),
    }
  })
}

// A task passes the tiles over this many demands, which stay in its core's cache.
const seekers_per_task = 512

type Seat = Int where 0 <= it < seekers_per_task

// The demands of one task. A tile is only compared in full with one whose `least_scores` it
// reaches.
type Seekers {
  amounts: [u32; seekers_per_task] = [0; seekers_per_task],
  least_scores: [i32; seekers_per_task] = [i32.max_value(); seekers_per_task],
  limits: [F32; seekers_per_task] = [0.0; seekers_per_task],
  queries: [Query; seekers_per_task] = [Query {}; seekers_per_task],
  sketches: [QuerySketch; seekers_per_task] = [QuerySketch {}; seekers_per_task],
  positions: [u32; seekers_per_task] = [0; seekers_per_task],
  found: [Match; seekers_per_task] = [Match {}; seekers_per_task],
  count: Int where 0 <= it <= seekers_per_task = 0,
}

fn Seekers.add(edit self, position: u32, query: Query, outline: QuerySketch) {
  seat = @count
  @count += 1
  (@positions[seat], @queries[seat], @sketches[seat]) = (position, query, outline)
  @amounts[seat] = outline.amounts
  @set_limit(seat, F32.infinity())
}

inline fn Seekers.set_limit(edit self, seat: Seat, limit: F32) {
  @limits[seat] = limit
  @least_scores[seat] = @sketches[seat].score_for(@queries[seat], limit)
}

// Works outward from the block `home`, since the sooner good tiles are found, the more of the
// others are ruled out by their sketches.
simd fn Seekers.scan(edit self, blocks: [Block], home: Size) {
  simd512.enable()

  var near = [u64(0); seekers_per_task / 64], hopeful = [u16(0); seekers_per_task]
  for distance in 0..1 << blocks.size.bit_width() {
    block = blocks.get(home ^ distance) else continue
    @compare_sketches(block, edit near)
    hopefuls = @compare_parts(block, near, edit hopeful)
    if hopefuls > 0 { @compare_in_full(block, hopeful[..hopefuls]) }
  }
}

// Sets a bit for each seeker for which one of the block's tiles scores enough.
simd fn Seekers.compare_sketches(self, block: Block, edit near: [u64; seekers_per_task / 64]) {
  simd512.enable()

  for word in 0..@count.ceil_div(64) {
    var amounts = [[u32(0); lanes]; 4], best = [[i32.min_value(); lanes]; 4]
    for row in 0..4 {
      for k in 0..lanes { amounts[row][k] = @amounts[64 * word + lanes * row + k] }
    }

    for lane in 0..lanes {
      for row in 0..4 {
        var scores = [block.handicaps[lane]; lanes]
        search.add_products(edit scores, [block.amounts[lane]; lanes], amounts[row])
        for k in 0..lanes { best[row][k] = max(best[row][k], scores[k]) }
      }
    }

    var bits = u64(0)
    for row in 0..4 {
      reached = masks.bitmask_x16(k => best[row][k] >= @least_scores[64 * word + lanes * row + k])
      bits |= u64(reached) << (lanes * row)
    }

    near[word] = bits
  }
}

// Lists the near seekers for which a tile would be cheap enough if each part could have either
// sign, and returns how many there are. That's quicker than trying the poses, and nearly as strict.
simd fn Seekers.compare_parts(
  self,
  block: Block,
  near: [u64; seekers_per_task / 64],
  edit hopeful: [u16; seekers_per_task],
) -> Size {
  simd512.enable()

  rows = search.fold_tiles(block.tiles)
  var count: Size = 0
  for word in 0..seekers_per_task / 64 {
    var bits = near[word]
    while bits != 0 {
      seat = 64 * word + masks.first_set_bit(bits)
      bits = masks.clear_first_set_bit(bits)
      parts = @queries[seat].parts(rows)
      cheap = masks.bitmask_x16(k => {
        agreement = (magnitude(parts[0][k]) +% magnitude(parts[1][k]))
          +% (magnitude(parts[2][k]) +% magnitude(parts[3][k]))
        block.energies[k] * @queries[seat].weight - F32(agreement) <= @limits[seat]
      })

      hopeful[count] = u16(seat)
      count += Int(cheap != 0)
    }
  }

  count
}

simd fn Seekers.compare_in_full(edit self, block: Block, seats: [u16]) {
  simd512.enable()

  rows = search.fold_tiles(block.tiles)
  for seat in seats {
    costs = @queries[seat].costs(rows, block.energies)
    var cheap = u64(masks.bitmask_x16(k => costs[k] <= @limits[seat]))
    if cheap == 0 { continue }
    while cheap != 0 {
      lane = masks.first_set_bit(cheap)
      cheap = masks.clear_first_set_bit(cheap)
      rival = Match { position: block.positions[lane], cost: costs[lane] }
      if rival.position != no_tile
          and rival.position != @positions[seat]
          and rival.beats(@found[seat]) {
        @found[seat] = rival
      }
    }

    @set_limit(seat, @found[seat].cost)
  }
}
