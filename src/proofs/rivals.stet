// Why a scan that rules tiles out by their sketches still ends with each seat's best.

part of rivals

spec fn has_seat(seats: Seats, seat: Seat) -> Bool { has_bit(seats[seat / 64], seat % 64) }

type Lane = Int where 0 <= it < lanes

// A tile, and what it really costs a seat.
spec fn Seekers.match_for(self, seat: Seat, block: Block, k: Lane) -> Match {
  Match {
    position: block.positions[k],
    cost: @queries[seat].cost_of(block.tiles[k], block.energies[k]),
  }
}

spec fn Seekers.is_rival(self, seat: Seat, block: Block, k: Lane) -> Bool {
  block.positions[k] != no_tile and block.positions[k] != @positions[seat]
}

// The tile is cheap enough for the seat's shortlist.
spec fn Seekers.wants(self, seat: Seat, block: Block, k: Lane) -> Bool {
  @is_rival(seat, block, k) and @match_for(seat, block, k).cost <= @shortlists[seat].limit
}

spec fn Seekers.wants_any(self, seat: Seat, block: Block) -> Bool {
  any k in 0..lanes { @wants(seat, block, k) }
}

// No tile of this block beats a seat's best, unless it's still waiting in `finds`.
spec fn Seekers.has_weighed(self, blocks: [Block], number: Int, finds: [Find]) -> Bool {
  0 <= number < blocks.size and every seat in 0..@count {
    every k in 0..lanes {
      if @is_rival(seat, blocks[number], k)
          and @match_for(seat, blocks[number], k).beats(@shortlists[seat].top()) {
        is_pending(finds, seat, number, k)
      }
    }
  }
}

spec fn is_pending(finds: [Find], seat: Int, number: Int, k: Lane) -> Bool {
  any find in finds {
    find.seat == seat and find.block == number and has_bit(find.cheap, k)
  }
}

// The seats have the same demands as before, and each one's best is the same or a better rival.
spec fn Seekers.follows(self, before: Seekers, blocks: [Block]) -> Bool {
  @count == before.count
    and identical(@queries, before.queries)
    and @positions == before.positions
    and every seat in 0..@count {
      (top, earlier) = (@shortlists[seat].top(), before.shortlists[seat].top())
      not earlier.beats(top) and (identical(top, earlier) or @is_real(seat, blocks, top))
    }
}

spec fn Seekers.is_real(self, seat: Seat, blocks: [Block], found: Match) -> Bool {
  any block in blocks {
    any k in 0..lanes {
      @is_rival(seat, block, k) and identical(found, @match_for(seat, block, k))
    }
  }
}

spec fn Find.match_at(self, block: Block, k: Lane) -> Match {
  Match { position: block.positions[k], cost: @costs[k] }
}

spec fn Seekers.are_true(self, finds: [Find], blocks: [Block]) -> Bool {
  every find in finds {
    find.seat < seekers_per_task and find.block < blocks.size and every k in 0..lanes {
      block = blocks[find.block]
      if has_bit(find.cheap, k) {
        @is_rival(find.seat, block, k)
          and identical(find.costs[k], @match_for(find.seat, block, k).cost)
      }
    }
  }
}

spec fn has_had(known: Shortlist, find: Find, block: Block) -> Bool {
  every k in 0..lanes {
    if has_bit(find.cheap, k) { not find.match_at(block, k).beats(known.top()) }
  }
}

spec fn Block.score_at(self, k: Lane, amounts: u32) -> Int {
  @handicaps[k] + search.products(@amounts[k], amounts)
}

spec fn clears(hurdle: Hurdle, level: Int, sizes: Int) -> Bool {
  level * hurdle[0] + levels_per_cost * (hurdle[1] + sizes) >= 0
}

spec fn sizes_of(query: Query, pattern: Tile) -> Int {
  query.part_with(pattern, 0).abs()
    + query.part_with(pattern, 1).abs()
    + query.part_with(pattern, 2).abs()
    + query.part_with(pattern, 3).abs()
}

// Every tile that costs `limit` or less reaches the score and clears the hurdle.
spec fn lets_through(
  query: Query,
  outline: QuerySketch,
  score: i32,
  hurdle: Hurdle,
  limit: F32,
) -> Bool {
  opaque
  every other: TileSketch {
    if query.cost_of(other.tile, other.energy) <= limit {
      outline.score_of(other) >= score
        and clears(hurdle, energy_level(other.energy), sizes_of(query, other.tile))
    }
  }
}

proof fn whole_numbers_keep_the_bound(
  level: Int,
  weight_level: Int,
  energy: F64,
  weight: F64,
  most: Int,
) {
  require 0 <= level <= 32_767,
    0 <= weight_level <= 32_767,
    0.0 <= energy <= 1000.0,
    0.0 <= weight <= 1e34,
    most.abs() <= 50_000
  require F64(level) <= energy * 4.000001,
    F64(weight_level) <= weight * 8.000002,
    energy * weight <= F64(most) - 0.03
  claim level * weight_level <= levels_per_cost * most
}

proof fn cost_rounds_little(energy: Energy, weight: search.Weight, agreement: i32, limit: F32) {
  require 0 <= agreement <= 16_384, limit <= 32_767.0, energy * weight - F32(agreement) <= limit
  claim F64(energy) * F64(weight) <= F64(limit) + F64(agreement) + 0.01
}

proof fn rounding_is_made_up_for(
  energy: Energy,
  weight: search.Weight,
  agreement: i32,
  limit: F32,
) {
  spec most = (limit + 0.05).ceil().to_int_clamped(-32_768, 32_767)
  spec level = (energy * levels_per_energy).to_int_clamped(0, 32_767)
  spec weight_level = (weight * levels_per_weight).to_int_clamped(0, 32_767)

  require 0 <= agreement <= 16_384, most < 32_767, energy * weight - F32(agreement) <= limit

  claim level * weight_level <= levels_per_cost * (most + agreement)

  prove -16_384.0 <= limit <= 32_767.0
  prove F64(limit + 0.05) <= F64(most)
  prove F64(limit) + 0.045 <= F64(most)
  cost_rounds_little(energy, weight, agreement, limit)
  prove F64(level) <= F64(energy) * 4.000001
  prove F64(weight_level) <= F64(weight) * 8.000002
  prove F64(energy) * F64(weight) <= F64(most + agreement) - 0.03
  whole_numbers_keep_the_bound(level, weight_level, F64(energy), F64(weight), most + agreement)
}

proof fn cheap_tile_clears(query: Query, other: TileSketch, limit: F32) {
  require query.cost_of(other.tile, other.energy) <= limit
  claim clears(hurdle_for(query, limit), energy_level(other.energy), sizes_of(query, other.tile))

  agreement = query.best_agreement(other.tile)
  if (limit + 0.05).ceil().to_int_clamped(-32_768, 32_767) < 32_767 {
    rounding_is_made_up_for(other.energy, query.weight, i32(agreement), limit)
  }
}

proof fn cheap_tiles_pass(query: Query, outline: QuerySketch, limit: F32) {
  require outline.bounds(query)
  claim lets_through(query, outline, outline.score_for(limit), hurdle_for(query, limit), limit)

  prove every other: TileSketch {
    if query.cost_of(other.tile, other.energy) <= limit {
      outline.score_of(other) >= outline.score_for(limit)
        and clears(
          hurdle_for(query, limit),
          energy_level(other.energy),
          sizes_of(query, other.tile),
        )
    }
  } by {
    sketch.cheap_tile_scores_enough(query, outline, other, limit)
    cheap_tile_clears(query, other, limit)
  }
}

proof fn lower_limit_is_safe(
  query: Query,
  outline: QuerySketch,
  score: i32,
  hurdle: Hurdle,
  limit: F32,
  lower: F32,
) {
  require lower <= limit
  claim if lets_through(query, outline, score, hurdle, limit) {
    lets_through(query, outline, score, hurdle, lower)
  }
}

proof fn wanted_tiles_pass(seekers: Seekers, seat: Seat, block: Block) {
  require seat < seekers.count
  claim every k in 0..lanes {
    if seekers.wants(seat, block, k) {
      block.score_at(k, seekers.amounts[seat]) >= seekers.least_scores[seat]
        and clears(
          seekers.hurdles[seat],
          block.energy_levels[2 * k],
          sizes_of(seekers.queries[seat], block.tiles[k]),
        )
    }
  } by {
    unfold lets_through(
      seekers.queries[seat],
      seekers.sketches[seat],
      seekers.least_scores[seat],
      seekers.hurdles[seat],
      seekers.shortlists[seat].limit,
    )
    prove seekers.queries[seat].cost_of(block.sketches[k].tile, block.sketches[k].energy)
      <= seekers.shortlists[seat].limit
  }
}
