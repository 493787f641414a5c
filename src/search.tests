import ./picture { Color }
import ./plain/search as plain_search
import ./samples { demand_for, plain_demand_of }
import ./shade { Shade }
import ./tile { poses }

fn best_tiles(demands: [Demand], tiles: [Tile]) -> List<u32> {
  catalog = Catalog.of(tiles, List.filled_by(tiles.size, position => position))
  demands.map(wanted => catalog.best(Query.of(wanted)).position)
}

// The plain version tries each pose in turn, and rounds nothing.
fn plain_cost(wanted: Demand, pattern: Tile) -> F32 {
  poses.map(pose => wanted.cost(pose.apply(pattern))).min_by(cost => cost) else panic("there are 8")
}

// Rounding moves each of a folded pull's numbers by at most half a step, and a folded tile's
// halves add up to at most 64. So each of two costs is off by at most 32 steps.
fn rounding_allowance(wanted: Demand) -> F32 {
  largest = fold(wanted.pull).map(value => value.abs()).max_by(value => value) else 0.0
  64.0 * largest / 127.0 + 0.0001
}

test "it finds the plain version's tile, or one within the rounding error" (
  cells: List<([Color; 64], Color, Color)>,
  first: Tile,
  others: List<Tile>,
) {
  tiles = [first] + others
  demands =
    cells.map(((pixels, paper, ink)) => { Demand.of(pixels, Shade.of(paper), Shade.of(ink)) })

  best = best_tiles(demands, tiles)
  expect best == plain_search.best_tiles(demands.map(wanted => plain_demand_of(wanted)), tiles)
  for i, found in best {
    limit = plain_cost(demands[i], tiles[found]) - rounding_allowance(demands[i])
    expect tiles.all(pattern => plain_cost(demands[i], pattern) >= limit)
  }
}

test "a lane's cost is exactly that of its rounded pull in the best pose" (
  wanted: Tile,
  pattern: Tile,
  choice: u8,
) {
  lane = choice % lanes
  tiles: [Tile; lanes] = array.filled_by(k => if k == lane { pattern } else { wanted })
  costs = Query.of(demand_for(wanted)).costs(fold_tiles(tiles), [demand.energy(pattern); lanes])
  rounded = plain_search.rounded(plain_demand_of(demand_for(wanted)))
  expect costs[lane] == plain_search.Candidate.of(pattern).cost(rounded)
}

test "of the tiles that cost the same, the first wins" {
  first = each(0, 15, 17)
  tiles: List<Tile> = List.filled_by(40, i => if i < first { 1 } else { poses[i % 8].apply(0xF7) })
  expect best_tiles([demand_for(0xF7)], tiles) == [u32(first)]
}

expect best_tiles([Demand {}], [5, 6]) == [0]
