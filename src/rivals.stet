// Compares every group's demand with every other group's tile, to find the one that could best
// stand in for its own. Each pair is compared by its sketches, and then in full if it could win.
//
// Each group remembers its best few rivals, so after a round of merges, most only have to be
// compared with the tiles that changed.

part proofs/rivals

import masks
import parallel
import cpu/simd512
import ./array
import ./demand { Demand }
import ./search { Energy, Match, Pairs, Query, Rows, lanes, no_tile }
import ./shortlist { Shortlist }
import ./sketch { QuerySketch, TileSketch }
import ./tile { Tile }

// What a round of merges did to a group. A grown one has a new demand, and a redrawn one has a
// new tile too.
pub type Fate = untouched | grown | redrawn | removed

// `asks` is none until the group's present demand has been rounded. It's boxed so that its memory
// is given back as the groups are removed.
data Entry {
  sketch: TileSketch,
  asks: Box<Asks>? = none,
  shortlist: Shortlist = Shortlist.new(),
  is_redrawn: Bool = false,
}

type Asks { query: Query, outline: QuerySketch }
  claim @outline.bounds(@query)

// There's an entry for each group. `order` has their positions, with like tiles together.
pub type Rivals { entries: List<Entry>, order: List<u32> }

pub fn Rivals.of(tiles: [Tile]) -> Rivals {
  entries = parallel.map(tiles, pattern => Entry { sketch: TileSketch.of(pattern) })
  order = sketch.arrange(entries.size, position => entries[position].sketch)
  Rivals { entries, order }
}

// Returns the position of the cheapest tile but the group's own, as of the last `update`.
pub fn Rivals.best_for(self, position: Size) -> Size { @entries[position].shortlist.best() }

// Finds the best rival of each group but the first `pinned`.
pub fn Rivals.update(edit self, tiles: [Tile], pinned: Size, demand_of: pure fn(Size) -> Demand) {
  require tiles.size >= 2

  var redrawn = List<u32>(), informed = List<u32>(), uninformed = List<u32>()
  for position in @order {
    entry = @entries[position]
    if entry.is_redrawn { redrawn.push(position) }
    if position < pinned { continue }
    if entry.shortlist.is_empty() { uninformed.push(position) } else { informed.push(position) }
  }

  @entries.parallel_each((position, edit entry) => {
    if position >= pinned and entry.asks is none {
      query = Query.of(demand_of(position))
      entry.asks = Box.of(Asks { query, outline: QuerySketch.of(query, tiles[position]) })
    }
  })

  @compare(uninformed, @blocks_of(@order))
  if not redrawn.is_empty() { @compare(informed, @blocks_of(redrawn)) }
}

// Small tasks share out a small search evenly, and large ones fold each block less often.
const least_tasks = 32

fn Rivals.compare(edit self, positions: [u32], blocks: [Block]) {
  size = (positions.size / least_tasks).round_up(64).clamp(64, seekers_per_task)
  found = parallel.filled_by(positions.size.ceil_div(size), task => {
    var seekers = Seekers {}
    for position in positions.chunk_up_to(task, size) {
      entry = @entries[position]
      asks = entry.asks else panic("`update` has rounded every demand")
      seekers.add(position, asks.value, entry.shortlist)
    }

    seekers.scan(blocks, (task * size + seekers.count / 2) * blocks.size / positions.size)
    seekers.shortlists[..seekers.count].list()
  })

  for task, shortlists in found {
    for seat, shortlist in shortlists {
      @entries[positions[task * size + seat]].shortlist = shortlist
    }
  }
}

// Follows a round of merges. `fates` and `tiles` are in the order from before it, and `moves` has
// the position that each group has afterward.
pub fn Rivals.follow(edit self, fates: [Fate], tiles: [Tile], moves: [u32]) {
  @entries.parallel_chunks(1024, (first, edit entries) => {
    for i in 0..entries.size {
      edit entry = entries[i]
      match fates[first + i] {
        :untouched => {
          entry.is_redrawn = false
          entry.shortlist.renumber(rival => {
            if fates[rival] is :redrawn | :removed { none } else { moves[rival] }
          })
        }
        :grown => entry = Entry { sketch: entry.sketch }
        :redrawn => entry = Entry { sketch: TileSketch.of(tiles[first + i]), is_redrawn: true }
        :removed => entry.asks = none
      }
    }
  })

  @order.retain(position => fates[position] is not :removed)
  for edit position in @order { position = moves[position] }
  for position in @order.size..fates.size {
    if fates[position] is not :removed { @entries.swap(moves[position], position) }
  }

  @entries.truncate(@order.size)
}

// Sixteen tiles. Spare lanes repeat the last of them, with `no_tile` as their position.
type Block {
  tiles: [Tile; lanes],
  energies: [F32; lanes],
  energy_levels: Pairs,
  amounts: [u32; lanes],
  handicaps: [i32; lanes],
  positions: [u32; lanes],
  sketches: ProofOnly<[TileSketch; lanes]>,
}
  claim every k in 0..lanes {
    one = @sketches[k]
    @tiles[k] == one.tile
      and identical(@energies[k], one.energy)
      and @amounts[k] == one.amounts
      and @handicaps[k] == one.handicap()
      and @energy_levels[2 * k] == energy_level(one.energy)
      and @energy_levels[2 * k + 1] == levels_per_cost
  }

fn Block.of(sketches: [TileSketch; lanes], positions: [u32; lanes]) -> Block {
  Block {
    tiles: array.map(sketches, one => one.tile),
    energies: array.map(sketches, one => F32(one.energy)),
    energy_levels: array.filled_by(k => if k % 2 == 0 {
      energy_level(sketches[k / 2].energy)
    } else {
      levels_per_cost
    }),
    amounts: array.map(sketches, one => one.amounts),
    handicaps: array.map(sketches, one => one.handicap()),
    positions,
    sketches: proof_only(sketches),
  }
}

fn Rivals.blocks_of(self, positions: [u32]) -> List<Block> {
  parallel.filled_by(positions.size.ceil_div(lanes), number => {
    members = positions.chunk_up_to(number, lanes)
    Block.of(
      array.filled_by(k => @entries[members[min(k, members.size - 1)]].sketch),
      array.filled_by(k => members.get(k) else no_tile),
    )
  })
}

// A task passes the tiles over this many demands, which stay in its core's cache.
const seekers_per_task = 512

type Seat = Int where 0 <= it < seekers_per_task

// A demand's weight and limit as whole numbers, which err on the side of letting a tile through.
// Their dot product with a tile's `energy_levels` is what its agreement has to make up for.
type Hurdle = [i16; 2]

// A product is counted in 32nds of a unit of cost.
const levels_per_cost = 32
const levels_per_energy: F32 = 4.0
const levels_per_weight: F32 = 8.0

inline fn hurdle_for(query: Query, limit: F32) -> Hurdle {
  // The margin makes up for the rounding of a cost.
  most = (limit + 0.05).ceil().to_int_clamped(-32_768, 32_767)
  if most == 32_767 { return [0, 0] }
  [i16((query.weight * levels_per_weight).to_int_clamped(0, 32_767)), i16(most)]
}

fn energy_level(energy: Energy) -> i16 {
  claim -4000 <= result <= 0

  i16(-(energy * levels_per_energy).to_int_clamped(0, 32_767))
}

// The demands of one task. A tile only gets a second look from those whose `least_scores` it
// reaches.
type Seekers {
  amounts: [u32; seekers_per_task] = [0; seekers_per_task],
  least_scores: [i32; seekers_per_task] = [i32.max_value(); seekers_per_task],
  hurdles: [Hurdle; seekers_per_task] = [[0, 0]; seekers_per_task],
  queries: [Query; seekers_per_task] = [search.no_query; seekers_per_task],
  sketches: [QuerySketch; seekers_per_task] = [sketch.no_sketch; seekers_per_task],
  positions: [u32; seekers_per_task] = [0; seekers_per_task],
  shortlists: [Shortlist; seekers_per_task] = [Shortlist.new(); seekers_per_task],
  count: Int where 0 <= it <= seekers_per_task = 0,
}
  claim every seat in 0..@count {
    @sketches[seat].bounds(@queries[seat])
      and @amounts[seat] == @sketches[seat].amounts
      and lets_through(
        @queries[seat],
        @sketches[seat],
        @least_scores[seat],
        @hurdles[seat],
        @shortlists[seat].limit,
      )
  }

// A bit for each seat.
type Seats = [u64; seekers_per_task / 64]

fn Seekers.add(edit self, position: u32, asks: Asks, known: Shortlist) {
  seat = @count
  (@positions[seat], @queries[seat], @sketches[seat]) = (position, asks.query, asks.outline)
  (@amounts[seat], @shortlists[seat]) = (asks.outline.amounts, known)
  (@least_scores[seat], @hurdles[seat]) = bars_for(asks.query, asks.outline, known.limit)
  @count += 1
}

inline fn Seekers.set_limit(edit self, seat: Seat) {
  (@least_scores[seat], @hurdles[seat]) =
    bars_for(@queries[seat], @sketches[seat], @shortlists[seat].limit)
}

// Returns what a tile has to pass in the first comparison, and in the second.
inline fn bars_for(query: Query, outline: QuerySketch, limit: F32) -> (i32, Hurdle) {
  claim if outline.bounds(query) { lets_through(query, outline, result.0, result.1, limit) }

  proof if outline.bounds(query) { cheap_tiles_pass(query, outline, limit) }
  (outline.score_for(limit), hurdle_for(query, limit))
}

// Works outward from the block `home`, since the sooner good tiles are found, the more of the
// others are ruled out by their sketches.
simd fn Seekers.scan(edit self, blocks: [Block], home: Size) {
  require home <= blocks.size

  // Whatever was ruled out on the way, no tile beats the one that a seat ends up with.
  claim every number in 0..blocks.size { @has_weighed(blocks, number, []) }

  // That's one of these tiles at its true cost, unless it's the one that the seat came with.
  claim @follows(old self, blocks)

  simd512.enable()
  var near: Seats = [0; seekers_per_task / 64], hopes = [u16(0); seekers_per_task]
  var finds = [Find {}; most_finds + seekers_per_task], found: Size = 0
  for distance in 0..1 << blocks.size.bit_width() {
    invariant found <= finds.size
      and @are_true(finds[..found], blocks)
      and @follows(old self, blocks)
    invariant every number in 0..blocks.size {
      if (home ^ number) < distance { @has_weighed(blocks, number, finds[..found]) }
    }

    number = home ^ distance
    prove every other in 0..blocks.size { ((home ^ other) == distance) == (other == number) }
    if number >= blocks.size or not @compare_sketches(blocks[number], edit near) { continue }
    rows = search.fold_tiles(blocks[number].tiles)
    @compare_parts(blocks[number], rows, near, edit hopes)
    @compare_poses(blocks, number, rows, edit hopes, edit finds, edit found)
    if found >= most_finds { @offer(finds[..replace(edit found, 0)], blocks) }
  }

  prove every number in 0..blocks.size { (home ^ number) < 1 << blocks.size.bit_width() }
  @offer(finds[..found], blocks)
}

// The tiles of a block that were `cheap` enough for a seat's shortlist.
data Find { costs: [F32; lanes] = [0.0; lanes], cheap: u16 = 0, seat: u16 = 0, block: u32 = 0 }

// Finds wait until there are this many, so that the processor can work on several at once.
const most_finds = 32

simd fn Seekers.offer(edit self, finds: [Find], blocks: [Block]) {
  proved require @are_true(finds, blocks)
  claim @follows(old self, blocks)
  claim every number in 0..blocks.size {
    if (old self).has_weighed(blocks, number, finds) { @has_weighed(blocks, number, []) }
  }

  simd512.enable()
  for done, find in finds {
    invariant @follows(old self, blocks)
    invariant every earlier in finds[..done] {
      has_had(@shortlists[earlier.seat], earlier, blocks[earlier.block])
    }

    known = offered(@shortlists[find.seat], find, blocks[find.block])
    proof lower_limit_is_safe(
      @queries[find.seat],
      @sketches[find.seat],
      @least_scores[find.seat],
      @hurdles[find.seat],
      @shortlists[find.seat].limit,
      known.limit,
    )
    @shortlists[find.seat] = known
  }

  spec offered_to = self
  for find in finds {
    invariant identical(@shortlists, offered_to.shortlists)

    @set_limit(find.seat)
  }
}

// Returns a shortlist once it has been offered a find's tiles.
inline fn offered(before: Shortlist, find: Find, block: Block) -> Shortlist {
  claim has_had(result, find, block)
    and result.limit <= before.limit
    and not before.top().beats(result.top())
  claim identical(result.top(), before.top()) or any k in 0..lanes {
    has_bit(find.cheap, k) and identical(result.top(), find.match_at(block, k))
  }

  var known = before, cheap = u64(find.cheap)
  loop {
    invariant known.limit <= before.limit and not before.top().beats(known.top())
    invariant every k in 0..64 {
      if has_bit(cheap, k) { has_bit(find.cheap, k) }
    }

    invariant every k in 0..lanes {
      if has_bit(find.cheap, k) and not has_bit(cheap, k) {
        not find.match_at(block, k).beats(known.top())
      }
    }

    invariant identical(known.top(), before.top()) or any k in 0..lanes {
      has_bit(find.cheap, k) and identical(known.top(), find.match_at(block, k))
    }

    lane = masks.first_set_bit(cheap)
    known.offer(Match { position: block.positions[lane], cost: find.costs[lane] })
    cheap = masks.clear_first_set_bit(cheap)
    if cheap == 0 { break }
  }

  known
}

// Seats that are few and scattered. `words` has a bit for each word of `seats` that has any, so
// they can be taken in a single loop, whose end is the only branch to be guessed wrong.
type SeatQueue { seats: Seats, words: u64 }
  claim every word in 0..64 { has_bit(@words, word) == (word < 8 and @seats[word] != 0) }

// Has the seats whose marks aren't zero.
inline fn SeatQueue.of(marks: [u16; seekers_per_task]) -> SeatQueue {
  claim every seat in 0..seekers_per_task { has_seat(result.seats, seat) == (marks[seat] != 0) }

  var seats: Seats = [0; seekers_per_task / 64], words = u64(0)
  for word in 0..seats.size {
    invariant every seat in 0..64 * word { has_seat(seats, seat) == (marks[seat] != 0) }

    low = masks.bitmask_x32(k => marks[64 * word + k] != 0)
    high = masks.bitmask_x32(k => marks[64 * word + 32 + k] != 0)
    seats[word] = u64(low) | (u64(high) << 32)
    words |= u64(Int(seats[word] != 0)) << word
  }

  SeatQueue { seats, words }
}

inline fn SeatQueue.take_first(edit self) -> Seat {
  require @words != 0
  claim every seat in 0..seekers_per_task {
    has_seat(@seats, seat) == (has_seat(old @seats, seat) and seat != result)
  }

  word = masks.first_set_bit(@words)
  seat = 64 * word + masks.first_set_bit(@seats[word])
  @seats[word] = masks.clear_first_set_bit(@seats[word])
  @words ^= u64(Int(@seats[word] == 0)) << word
  seat
}

// Marks the seats for which one of the block's tiles scores enough, and returns true if there's
// any.
simd fn Seekers.compare_sketches(self, block: Block, edit near: Seats) -> Bool {
  claim every seat in 0..@count {
    if @wants_any(seat, block) { result and has_seat(near, seat) }
  }

  simd512.enable()
  var any_bits = u64(0)
  for word in 0..@count.ceil_div(64) {
    invariant every seat in 0..min(64 * word, @count) {
      if @wants_any(seat, block) { any_bits != 0 and has_seat(near, seat) }
    }

    bits = @seats_reached(block, word)
    prove every seat in 64 * word..min(64 * word + 64, @count) {
      if @wants_any(seat, block) { has_bit(bits, seat % 64) }
    } by {
      wanted_tiles_pass(self, seat, block)
    }

    near[word] = bits
    any_bits |= bits
  }

  any_bits != 0
}

inline fn Seekers.seats_reached(self, block: Block, word: Int) -> u64 {
  require 0 <= word < seekers_per_task / 64
  claim every bit in 0..64 {
    every lane in 0..lanes {
      if block.score_at(lane, @amounts[64 * word + bit]) >= @least_scores[64 * word + bit] {
        has_bit(result, bit)
      }
    }
  }

  var amounts = [[u32(0); lanes]; 4], best = [[i32.min_value(); lanes]; 4]
  for row in 0..4 {
    for k in 0..lanes { amounts[row][k] = @amounts[64 * word + lanes * row + k] }
  }

  for lane in 0..lanes {
    invariant every row in 0..4 {
      every k in 0..lanes {
        every done in 0..lane { best[row][k] >= block.score_at(done, amounts[row][k]) }
      }
    }

    for row in 0..4 {
      invariant every r in 0..4 {
        every k in 0..lanes {
          every done in 0..lane + Int(r < row) { best[r][k] >= block.score_at(done, amounts[r][k]) }
        }
      }

      var scores = [block.handicaps[lane]; lanes]
      search.add_products(edit scores, [block.amounts[lane]; lanes], amounts[row])
      prove every k in 0..lanes { scores[k] == block.score_at(lane, amounts[row][k]) }
      for k in 0..lanes { best[row][k] = max(best[row][k], scores[k]) }
    }
  }

  var bits = u64(0)
  for row in 0..4 {
    invariant every bit in 0..lanes * row {
      if best[bit / 16][bit % 16] >= @least_scores[64 * word + bit] { has_bit(bits, bit) }
    }

    reached = masks.bitmask_x16(k => best[row][k] >= @least_scores[64 * word + lanes * row + k])
    bits |= u64(reached) << (lanes * row)
  }

  bits
}

// For each near seat, marks the tiles that would be cheap enough if each part could have either
// sign. That's quicker than trying the poses, and nearly as strict.
simd fn Seekers.compare_parts(
  self,
  block: Block,
  folded: Rows,
  near: Seats,
  edit hopes: [u16; seekers_per_task],
) {
  proved require search.are_folded(folded, block.tiles)
  claim every seat in 0..@count {
    if has_seat(near, seat) and @wants_any(seat, block) { hopes[seat] != 0 }
  }

  simd512.enable()
  (rows, energies) = (copy folded, copy block.energy_levels)
  for word in 0..@count.ceil_div(64) {
    var bits = near[word]
    while bits != 0 {
      invariant every seat in 0..min(64 * word + 64, @count) {
        if has_seat(near, seat) and @wants_any(seat, block) {
          hopes[seat] != 0 or (seat / 64 == word and has_bit(bits, seat % 64))
        }
      }

      seat = 64 * word + masks.first_set_bit(bits)
      bits = masks.clear_first_set_bit(bits)
      parts = @queries[seat].parts(rows)
      hopes[seat] = clearing(parts, energies, @hurdles[seat])
      prove every k in 0..lanes {
        if seat < @count and @wants(seat, block, k) { has_bit(hopes[seat], k) }
      } by {
        wanted_tiles_pass(self, seat, block)
        (query, pattern) = (@queries[seat], block.tiles[k])
        prove parts[0][2 * k] == query.part_with(pattern, 0)
          and parts[0][2 * k + 1] == query.part_with(pattern, 1)
        prove parts[1][2 * k] == query.part_with(pattern, 2)
          and parts[1][2 * k + 1] == query.part_with(pattern, 3)
      }
    }
  }
}

// Returns a bit for each tile that clears the hurdle.
inline fn clearing(parts: [Pairs; 2], energies: Pairs, hurdle: Hurdle) -> u16 {
  claim every k in 0..lanes {
    (a, b, c, d) = (parts[0][2 * k], parts[0][2 * k + 1], parts[1][2 * k], parts[1][2 * k + 1])
    if a.abs() <= 4096
        and b.abs() <= 4096
        and c.abs() <= 4096
        and d.abs() <= 4096
        and -4000 <= energies[2 * k] <= 0
        and energies[2 * k + 1] == levels_per_cost {
      has_bit(result, k) == clears(hurdle, energies[2 * k], a.abs() + b.abs() + c.abs() + d.abs())
    }
  }

  var sizes = [i16(0); 2 * lanes], hurdles = [i16(0); 2 * lanes], scores = [i32(0); lanes]
  for k in 0..2 * lanes { sizes[k] = size_of(parts[0][k]) +% size_of(parts[1][k]) }
  for k in 0..2 * lanes { hurdles[k] = hurdle[k % 2] }
  search.add_pair_products(edit scores, energies, hurdles)
  search.add_pair_products(edit scores, sizes, [levels_per_cost; 2 * lanes])
  masks.bitmask_x16(k => scores[k] >= 0)
}

inline fn size_of(part: i16) -> i16 {
  if part < 0 { 0 -% part } else { part }
}

// Adds a find for each hopeful seat to which some of the block's tiles are cheap enough, and clears
// the hopes.
inline fn Seekers.compare_poses(
  self,
  blocks: [Block],
  number: Size,
  rows: Rows,
  edit hopes: [u16; seekers_per_task],
  edit finds: [Find],
  edit found: Size,
) {
  proved require number < blocks.size, search.are_folded(rows, blocks[number].tiles)
  proved require found <= finds.size, @are_true(finds[..found], blocks)
  proved require every seat in 0..@count {
    if @wants_any(seat, blocks[number]) { hopes[seat] != 0 }
  }

  claim old found <= found <= finds.size
    and every i in 0..old found { identical(finds[i], (old finds)[i]) }
  claim @are_true(finds[..found], blocks) and @has_weighed(blocks, number, finds[..found])

  block = blocks[number]
  var waiting = SeatQueue.of(hopes)
  while waiting.words != 0 {
    invariant every seat in 0..@count {
      has_seat(waiting.seats, seat) or every k in 0..lanes {
        if @wants(seat, block, k) { is_pending(finds[..found], seat, number, k) }
      }
    }

    seat = waiting.take_first()
    hopes[seat] = 0
    costs = @queries[seat].costs(rows, block.energies)
    cheap = masks.bitmask_x16(k => {
      is_rival = (block.positions[k] != no_tile) & (block.positions[k] != @positions[seat])
      is_rival & (costs[k] <= @shortlists[seat].limit)
    })

    finds[found] = Find { costs, cheap, seat: u16(seat), block: u32(number) }
    found += Int(cheap != 0)
  }
}
