import ./array
import ./picture { Color, black, white }
import ./samples { random_patterns }
import ./shade { Shade }
import ./tile { has_ink, poses }

fn demand_for(pattern: Tile) -> Demand {
  pixels: [Color; 64] = array.filled_by(spot => if has_ink(pattern, spot) { white } else { black })
  Demand.of(pixels, Shade.of(black), Shade.of(white))
}

// The plain version tries each pose in turn, and rounds nothing.
fn plain_cost(wanted: Demand, pattern: Tile) -> F32 {
  poses.map(pose => wanted.cost(pose.apply(pattern))).min_by(cost => cost) else panic("there are 8")
}

// Rounding moves each of a folded pull's numbers by at most half a step, and a folded tile's
// halves add up to at most 64. So each of two costs is off by at most 32 steps.
fn rounding_allowance(wanted: Demand) -> F32 {
  largest = fold(wanted.pull).map(value => value.abs()).max_by(value => value) else 0.0
  64.0 * largest / 127.0 + 0.0001
}

test "it finds the plain version's tile, or one within the rounding error" (
  cells: List<([Color; 64], Color, Color)>,
  first: Tile,
  others: List<Tile>,
) {
  tiles = [first] + others
  demands =
    cells.map(((pixels, paper, ink)) => { Demand.of(pixels, Shade.of(paper), Shade.of(ink)) })

  for i, found in best_tiles(demands, tiles) {
    limit = plain_cost(demands[i], tiles[found]) - rounding_allowance(demands[i])
    expect tiles.all(pattern => plain_cost(demands[i], pattern) >= limit)
  }
}

test "a lane's cost is exactly that of its rounded pull in the best pose" (
  wanted: Tile,
  pattern: Tile,
  choice: u8,
) {
  lane = choice % lanes
  var batch = Batch {}
  batch.load(lane, demand_for(wanted), no_tile)
  scan(edit batch, [Candidate.of(pattern)], 7)

  agreements = poses.map(pose => {
    parts = fold(demand.signs(pose.apply(pattern)))
    var total = F32(0)
    for i in 0..64 {
      total += F32(batch.pulls[i / 4][4 * lane + i % 4]) * parts[i] / 2.0
    }

    total
  })

  agreement = agreements.max_by(total => total) else panic("there are 8")
  expect batch.best_costs[lane] == demand.energy(pattern) * batch.weights[lane] - agreement
  expect batch.best[lane] == 7
}

test "each pattern finds its twin, in any pose and beyond the first block" {
  count = demands_per_task + lanes + 1
  patterns = random_patterns(count)
  twins = List.filled_by(count, i => poses[i % 8].apply(patterns[i]) ^ tile.bit_for(i % 64))
  tiles = patterns + random_patterns(tiles_per_block - count - 5, seed: 2) + twins
  demands = patterns.map(pattern => demand_for(pattern))
  expect best_tiles(demands, tiles) == List.filled_by(count, i => u32(i))
  expect best_other_tiles(demands, tiles)
    == List.filled_by(count, i => u32(tiles_per_block - 5 + i))
}

expect best_tiles([Demand {}], [5, 6]) == [0]
