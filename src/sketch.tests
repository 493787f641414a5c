import ./demand { Demand }
import ./picture { Color }
import ./samples { demand_for, random_patterns }
import ./search { lanes }
import ./shade { Shade }

fn cost_of(query: Query, pattern: Tile) -> F32 {
  query.costs(search.fold_tiles([pattern; lanes]), [demand.energy(pattern); lanes])[0]
}

// Whether the pattern would get a second look, if the best so far cost `limit`.
fn is_near(query: Query, own: Tile, pattern: Tile, limit: F32) -> Bool {
  (outline, other) = (QuerySketch.of(query, own), TileSketch.of(pattern))
  var scores = [other.handicap(); lanes]
  search.add_products(edit scores, [other.amounts; lanes], [outline.amounts; lanes])
  scores[0] >= outline.score_for(limit)
}

test "no tile is ruled out that could win or tie" (
  pixels: [Color; 64],
  colors: (Color, Color),
  edge_strength: u8,
  own: Tile,
  other: Tile,
) {
  wanted = Demand.of(pixels, Shade.of(colors.0), Shade.of(colors.1), F32(edge_strength) / 100.0)
  for query in [Query.of(wanted), Query.of(demand_for(own)), Query.of(Demand {})] {
    // The floor is closest to the cost for the tiles that suit the demand.
    for pattern in [own, other, wanted.improve(own), 0, u64.max_value()] {
      expect is_near(query, own, pattern, cost_of(query, pattern))
    }
  }
}

test "noise is ruled out for a plain shape that has a near copy" {
  half: Tile = 0xFFFF_FFFF
  query = Query.of(demand_for(half))
  for pattern in random_patterns(20) {
    expect not is_near(query, half, pattern, cost_of(query, half ^ 1))
  }
}

test "arranging the tiles keeps each of them" (patterns: List<Tile>) {
  all = patterns + random_patterns(40)
  order = arrange(all.size, i => TileSketch.of(all[i]))
  expect order.sorted() == List.filled_by(all.size, position => u32(position))
}
