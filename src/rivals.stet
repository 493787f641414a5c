// Compares every group's demand with every other group's tile, to find the one that could best
// stand in for its own. Each pair is compared by its sketches, and then in full if it could win.
//
// Each group remembers its best few rivals, so after a round of merges, most only have to be
// compared with the tiles that changed.

import masks
import parallel
import cpu/simd512
import ./array
import ./demand { Demand }
import ./search { Match, Pairs, Query, Rows, lanes, no_tile }
import ./shortlist { Shortlist }
import ./sketch { QuerySketch, TileSketch }
import ./tile { Tile }

// What a round of merges did to a group. A grown one has a new demand, and a redrawn one has a
// new tile too.
pub type Fate = untouched | grown | redrawn | removed

// `asks` is none until the group's present demand has been rounded. It's boxed so that its memory
// is given back as the groups are removed.
data Entry {
  sketch: TileSketch,
  asks: Box<Asks>? = none,
  shortlist: Shortlist = Shortlist.new(),
  is_redrawn: Bool = false,
}

data Asks { query: Query, outline: QuerySketch }

// There's an entry for each group. `order` has their positions, with like tiles together.
pub type Rivals { entries: List<Entry>, order: List<u32> }

pub fn Rivals.of(tiles: [Tile]) -> Rivals {
  entries = parallel.map(tiles, pattern => Entry { sketch: TileSketch.of(pattern) })
  order = sketch.arrange(entries.size, position => entries[position].sketch)
  Rivals { entries, order }
}

// Returns the position of the cheapest tile but the group's own, as of the last `update`.
pub fn Rivals.best_for(self, position: Size) -> Size { @entries[position].shortlist.best() }

// Finds the best rival of each group but the first `pinned`.
pub fn Rivals.update(edit self, tiles: [Tile], pinned: Size, demand_of: pure fn(Size) -> Demand) {
  require tiles.size >= 2

  var redrawn = List<u32>(), informed = List<u32>(), uninformed = List<u32>()
  for position in @order {
    entry = @entries[position]
    if entry.is_redrawn { redrawn.push(position) }
    if position < pinned { continue }
    if entry.shortlist.is_empty() { uninformed.push(position) } else { informed.push(position) }
  }

  @entries.parallel_each((position, edit entry) => {
    if position >= pinned and entry.asks is none {
      query = Query.of(demand_of(position))
      entry.asks = Box.of(Asks { query, outline: QuerySketch.of(query, tiles[position]) })
    }
  })

  @compare(uninformed, @blocks_of(@order, tiles))
  if not redrawn.is_empty() { @compare(informed, @blocks_of(redrawn, tiles)) }
}

// Small tasks share out a small search evenly, and large ones fold each block less often.
const least_tasks = 32

fn Rivals.compare(edit self, positions: [u32], blocks: [Block]) {
  size = (positions.size / least_tasks).round_up(64).clamp(64, seekers_per_task)
  found = parallel.filled_by(positions.size.ceil_div(size), task => {
    var seekers = Seekers {}
    for position in positions.chunk_up_to(task, size) {
      entry = @entries[position]
      asks = entry.asks else panic("`update` has rounded every demand")
      seekers.add(position, asks.value.query, asks.value.outline, entry.shortlist)
    }

    seekers.scan(blocks, (task * size + seekers.count / 2) * blocks.size / positions.size)
    seekers.shortlists[..seekers.count].list()
  })

  for task, shortlists in found {
    for seat, shortlist in shortlists {
      @entries[positions[task * size + seat]].shortlist = shortlist
    }
  }
}

// Follows a round of merges. `fates` and `tiles` are in the order from before it, and `moves` has
// the position that each group has afterward.
pub fn Rivals.follow(edit self, fates: [Fate], tiles: [Tile], moves: [u32]) {
  @entries.parallel_chunks(1024, (first, edit entries) => {
    for i in 0..entries.size {
      edit entry = entries[i]
      match fates[first + i] {
        :untouched => {
          entry.is_redrawn = false
          entry.shortlist.renumber(rival => {
            if fates[rival] is :redrawn | :removed { none } else { moves[rival] }
          })
        }
        :grown => entry = Entry { sketch: entry.sketch }
        :redrawn => entry = Entry { sketch: TileSketch.of(tiles[first + i]), is_redrawn: true }
        :removed => entry.asks = none
      }
    }
  })

  @order.retain(position => fates[position] is not :removed)
  for edit position in @order { position = moves[position] }
  for position in @order.size..fates.size {
    if fates[position] is not :removed { @entries.swap(moves[position], position) }
  }

  @entries.truncate(@order.size)
}

// Sixteen tiles. Spare lanes repeat the last of them, with `no_tile` as their position.
data Block {
  tiles: [Tile; lanes],
  energies: [F32; lanes],
  energy_levels: Pairs,
  amounts: [u32; lanes],
  handicaps: [i32; lanes],
  positions: [u32; lanes],
}

fn Rivals.blocks_of(self, positions: [u32], tiles: [Tile]) -> List<Block> {
  parallel.filled_by(positions.size.ceil_div(lanes), number => {
    members = positions.chunk_up_to(number, lanes)
    padded: [u32; lanes] = array.filled_by(k => members[min(k, members.size - 1)])
    Block {
      tiles: array.map(padded, position => tiles[position]),
      energies: array.map(padded, position => @entries[position].sketch.energy),
      energy_levels: array.filled_by(
        k => energy_levels(@entries[padded[k / 2]].sketch.energy)[k % 2]
      ),
      amounts: array.map(padded, position => @entries[position].sketch.amounts),
      handicaps: array.map(padded, position => @entries[position].sketch.handicap()),
      positions: array.filled_by(k => members.get(k) else no_tile),
    }
  })
}

// A task passes the tiles over this many demands, which stay in its core's cache.
const seekers_per_task = 512

type Seat = Int where 0 <= it < seekers_per_task

// A demand's weight and limit as whole numbers, which err on the side of letting a tile through.
// Their dot product with a tile's `energy_levels` is what its agreement has to make up for.
type Hurdle = [i16; 2]

// A product is counted in 32nds of a unit of cost.
const levels_per_cost = 32
const levels_per_energy: F32 = 4.0
const levels_per_weight: F32 = 8.0

inline fn hurdle_for(query: Query, limit: F32) -> Hurdle {
  // The margin is many times what rounding can have changed a cost by.
  most = (limit + 0.05).ceil().to_int_clamped(-32_768, 32_767)
  if most == 32_767 { return [0, 0] }
  [i16((query.weight * levels_per_weight).to_int_clamped(0, 32_767)), i16(most)]
}

fn energy_levels(energy: F32) -> [i16; 2] {
  [i16(-(energy * levels_per_energy).to_int_clamped(0, 32_767)), levels_per_cost]
}

// The demands of one task. A tile only gets a second look from those whose `least_scores` it
// reaches.
type Seekers {
  amounts: [u32; seekers_per_task] = [0; seekers_per_task],
  least_scores: [i32; seekers_per_task] = [i32.max_value(); seekers_per_task],
  hurdles: [Hurdle; seekers_per_task] = [[0, 0]; seekers_per_task],
  queries: [Query; seekers_per_task] = [search.no_query; seekers_per_task],
  sketches: [QuerySketch; seekers_per_task] = [sketch.no_sketch; seekers_per_task],
  positions: [u32; seekers_per_task] = [0; seekers_per_task],
  shortlists: [Shortlist; seekers_per_task] = [Shortlist.new(); seekers_per_task],
  count: Int where 0 <= it <= seekers_per_task = 0,
}

// A bit for each seat.
type Seats = [u64; seekers_per_task / 64]

fn Seekers.add(edit self, position: u32, query: Query, outline: QuerySketch, known: Shortlist) {
  seat = @count
  @count += 1
  (@positions[seat], @queries[seat], @sketches[seat]) = (position, query, outline)
  (@amounts[seat], @shortlists[seat]) = (outline.amounts, known)
  @set_limit(seat)
}

inline fn Seekers.set_limit(edit self, seat: Seat) {
  limit = @shortlists[seat].limit
  @hurdles[seat] = hurdle_for(@queries[seat], limit)
  @least_scores[seat] = @sketches[seat].score_for(limit)
}

// Works outward from the block `home`, since the sooner good tiles are found, the more of the
// others are ruled out by their sketches.
simd fn Seekers.scan(edit self, blocks: [Block], home: Size) {
  simd512.enable()

  var near: Seats = [0; seekers_per_task / 64], hopes = [u16(0); seekers_per_task]
  var finds = [Find {}; most_finds + seekers_per_task], found: Size = 0
  for distance in 0..1 << blocks.size.bit_width() {
    number = home ^ distance
    block = blocks.get(number) else continue
    if not @compare_sketches(block, edit near) { continue }
    rows = search.fold_tiles(block.tiles)
    @compare_parts(block, rows, near, edit hopes)
    take_each(edit hopes, seat => {
      costs = @queries[seat].costs(rows, block.energies)
      cheap = masks.bitmask_x16(k => {
        is_rival = (block.positions[k] != no_tile) & (block.positions[k] != @positions[seat])
        is_rival & (costs[k] <= @shortlists[seat].limit)
      })

      finds[found] = Find { costs, cheap, seat: u16(seat), block: u32(number) }
      found += Int(cheap != 0)
    })

    if found >= most_finds { @offer(finds[..replace(edit found, 0)], blocks) }
  }

  @offer(finds[..found], blocks)
}

// The tiles of a block that were `cheap` enough for a seat's shortlist.
data Find { costs: [F32; lanes] = [0.0; lanes], cheap: u16 = 0, seat: u16 = 0, block: u32 = 0 }

// Finds wait until there are this many, so that the processor can work on several at once.
const most_finds = 32

simd fn Seekers.offer(edit self, finds: [Find], blocks: [Block]) {
  simd512.enable()

  for find in finds {
    var known = @shortlists[find.seat], cheap = u64(find.cheap)
    loop {
      lane = masks.first_set_bit(cheap)
      known.offer(Match { position: blocks[find.block].positions[lane], cost: find.costs[lane] })
      cheap = masks.clear_first_set_bit(cheap)
      if cheap == 0 { break }
    }

    @shortlists[find.seat] = known
  }

  for find in finds { @set_limit(find.seat) }
}

// Visits each seat whose mark isn't zero, and clears the marks. They're few and scattered, so it
// uses a single loop, whose end is the only branch to be guessed wrong.
inline fn take_each(edit marks: [u16; seekers_per_task], visit: fn(Seat)) {
  var seats: Seats = [0; seekers_per_task / 64], words = u64(0)
  for word in 0..seats.size {
    low = masks.bitmask_x32(k => marks[64 * word + k] != 0)
    high = masks.bitmask_x32(k => marks[64 * word + 32 + k] != 0)
    seats[word] = u64(low) | (u64(high) << 32)
    words |= u64(Int(seats[word] != 0)) << word
  }

  while words != 0 {
    word = masks.first_set_bit(words)
    seat = 64 * word + masks.first_set_bit(seats[word])
    seats[word] = masks.clear_first_set_bit(seats[word])
    words ^= u64(Int(seats[word] == 0)) << word
    marks[seat] = 0
    visit(seat)
  }
}

// Marks the seats for which one of the block's tiles scores enough, and returns true if there's
// any.
simd fn Seekers.compare_sketches(self, block: Block, edit near: Seats) -> Bool {
  simd512.enable()

  var any_bits = u64(0)
  for word in 0..@count.ceil_div(64) {
    var amounts = [[u32(0); lanes]; 4], best = [[i32.min_value(); lanes]; 4]
    for row in 0..4 {
      for k in 0..lanes { amounts[row][k] = @amounts[64 * word + lanes * row + k] }
    }

    for lane in 0..lanes {
      for row in 0..4 {
        var scores = [block.handicaps[lane]; lanes]
        search.add_products(edit scores, [block.amounts[lane]; lanes], amounts[row])
        for k in 0..lanes { best[row][k] = max(best[row][k], scores[k]) }
      }
    }

    var bits = u64(0)
    for row in 0..4 {
      reached = masks.bitmask_x16(k => best[row][k] >= @least_scores[64 * word + lanes * row + k])
      bits |= u64(reached) << (lanes * row)
    }

    near[word] = bits
    any_bits |= bits
  }

  any_bits != 0
}

// For each near seat, marks the tiles that would be cheap enough if each part could have either
// sign. That's quicker than trying the poses, and nearly as strict.
simd fn Seekers.compare_parts(
  self,
  block: Block,
  folded: Rows,
  near: Seats,
  edit hopes: [u16; seekers_per_task],
) {
  simd512.enable()

  (rows, energies) = (copy folded, copy block.energy_levels)
  for word in 0..@count.ceil_div(64) {
    var bits = near[word]
    while bits != 0 {
      seat = 64 * word + masks.first_set_bit(bits)
      bits = masks.clear_first_set_bit(bits)
      parts = @queries[seat].parts(rows)
      var sizes = [i16(0); 2 * lanes], hurdles = [i16(0); 2 * lanes], scores = [i32(0); lanes]
      for k in 0..2 * lanes { sizes[k] = size_of(parts[0][k]) +% size_of(parts[1][k]) }
      for k in 0..2 * lanes { hurdles[k] = @hurdles[seat][k % 2] }
      search.add_pair_products(edit scores, energies, hurdles)
      search.add_pair_products(edit scores, sizes, [levels_per_cost; 2 * lanes])
      hopes[seat] = masks.bitmask_x16(k => scores[k] >= 0)
    }
  }
}

inline fn size_of(part: i16) -> i16 {
  if part < 0 { 0 -% part } else { part }
}
