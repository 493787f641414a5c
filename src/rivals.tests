import ./plain/search as plain_search
import ./samples { demand_for, plain_demand_of, random_patterns }
import ./tile { poses }

fn best_other_tiles(demands: [Demand], tiles: [Tile]) -> List<u32> {
  var rivals = Rivals.of(tiles)
  rivals.update(tiles, 0, position => demands[position])
  List.filled_by(tiles.size, position => u32(rivals.best_for(position)))
}

test "each pattern finds its twin, in any pose and beyond the first task" {
  count = 128 + lanes + 1
  patterns = random_patterns(count)
  twins = List.filled_by(count, i => poses[i % 8].apply(patterns[i]) ^ tile.bit_for(i % 64))
  tiles = patterns + twins
  expect best_other_tiles(tiles.map(pattern => demand_for(pattern)), tiles)
    == List.filled_by(2 * count, i => u32((i + count) % (2 * count)))
}

test "it finds the plain version's tiles" (first: [Tile; 2], others: List<Tile>) {
  tiles = first.list() + others
  demands = tiles.map(pattern => demand_for(pattern))
  plain_demands = demands.map(wanted => plain_demand_of(wanted))
  expect best_other_tiles(demands, tiles)
    == plain_search.best_tiles(plain_demands, tiles, skips_own: true)
}
