import ./picture { gray }
import ./plain/cell as plain_cell
import ./plain/merge as plain_merge
import ./samples {
  Stamp, album_of, picture_of, plain_demand_of, random_patterns, source_of, strip_of,
}

fn survivors(art: picture.Picture, budget: TileCount) -> Set<Tile> {
  cells = album_of([source_of(art)])
  var groups = Groups.of(cells, line_weight: 0.0)
  groups.shrink(cells, budget)
  Set.of(groups.tiles.map(pattern => canonical(pattern)))
}

fn as_set(patterns: [Tile]) -> Set<Tile> { Set.of(patterns.map(pattern => canonical(pattern))) }

test "a near copy in any pose gives way to the commoner pattern" {
  [a, b, c] = random_patterns(3) else panic("there are three")
  near_a = tile.poses[each(0..8)].apply(a ^ tile.bit_for(27))
  expect survivors(strip_of([near_a, b, a, c, a]), 3) == as_set([a, b, c])
}

test "a faint pattern gives way before bold ones that are nearly alike" {
  [a, b] = random_patterns(2) else panic("there are two")
  stamps = [Stamp { pattern: b, ink: gray(8) }, Stamp { pattern: a }, Stamp { pattern: a ^ 1 }]
  expect survivors(picture_of(stamps, 3), 2) == as_set([a, a ^ 1])
}

test "a shared tile becomes what its cells have in common" {
  shape: Tile = 0x0103_070F_1F3F_7F0F
  flawed = [9, 20, 33, 46, 59].map(spot => shape ^ tile.bit_for(spot))
  expect survivors(strip_of(flawed), 1) == as_set([shape])
}

type SmallBudget = Int where 1 <= it <= 8

test "it stops at the budget, and not below" (patterns: List<Tile>, budget: SmallBudget) {
  cells = album_of([source_of(strip_of(patterns + [1]))])
  var groups = Groups.of(cells, line_weight: 1.0)
  before = groups.tiles.size
  groups.shrink(cells, budget)
  expect groups.tiles.size == min(before, budget)
}

// Dots and shifted copies make many tiles that cost exactly the same.
test "it keeps the plain version's tiles, in the same order" (
  shapes: [Tile; 3],
  flaws: [(u8, tile.Spot); 24],
  budget: SmallBudget,
) {
  patterns = flaws.map(((choice, spot)) => (shapes.get(choice % 5) else 0) ^ tile.bit_for(spot))
  art = source_of(strip_of(patterns), [3])
  cells = album_of([art])
  var groups = Groups.of(cells, line_weight: 0.2)
  var plain = plain_merge.Groups.of(plain_cell.cut(art), line_weight: 0.2)
  for position, wanted in plain.demands {
    expect plain_demand_of(groups.demand_at(cells, position)) == wanted
  }

  groups.shrink(cells, budget)
  plain.shrink(budget)
  expect groups.tiles == plain.tiles
}

// The plain version is too slow for this many, but a first search is proved, so that's the model.
test "the rivals that are remembered between rounds are those of a fresh search" {
  set_time_limit(120s)
  shapes = random_patterns(6) + [0, 0xFFFF_FFFF]
  patterns =
    List.filled_by(600, i => shapes[i % 8] ^ tile.bit_for(i / 8 % 64) ^ tile.bit_for(i * i % 61))
  cells = album_of([source_of(strip_of(patterns), [5, 77])])
  var groups = Groups.of(cells, line_weight: 0.2)
  var others = Rivals.of(groups.tiles)
  expect groups.tiles.size > 500 and groups.pinned == 2
  while groups.tiles.size > 20 {
    var fresh = Rivals.of(groups.tiles)
    fresh.update(groups.tiles, groups.pinned, position => groups.demand_at(cells, position))
    var remembered = copy others
    remembered.update(groups.tiles, groups.pinned, position => groups.demand_at(cells, position))
    for position in groups.pinned..groups.tiles.size {
      expect remembered.best_for(position) == fresh.best_for(position)
    }

    groups.merge_cheapest(cells, edit others, groups.tiles.size - 20)
  }
}
