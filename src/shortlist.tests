// Costs are drawn from a few values, so that there are ties.
test "after any tiles are moved or dropped, the best is that of the rest, or it's unknown" (
  tiles: List<(u8, Bool)>,
  late: List<u8>,
) {
  var list = Shortlist.new(), all = List<Match>()
  for i, (cost, _) in tiles { list.offer(Match { position: u32(i), cost: F32(cost % 6) }) }
  list.renumber(i => if tiles[i].1 { u32(2 * (tiles.size - i)) } else { none })
  if list.is_empty() {
    expect list.limit == F32.infinity()
    return
  }

  for i, (cost, is_kept) in tiles {
    if is_kept {
      all.push(Match { position: u32(2 * (tiles.size - i)), cost: F32(cost % 6) })
    }
  }

  for i, cost in late {
    all.push(Match { position: u32(2 * i + 1), cost: F32(cost % 6) })
    list.offer(all[all.size - 1])
  }

  expect all.min_by(one => (one.cost, one.position))?.position == list.best()
}

test "the second best is remembered" {
  var list = Shortlist.new()
  for i in 0..9 { list.offer(Match { position: u32(i), cost: F32(9 - i) }) }
  list.renumber(position => if position == 8 { none } else { position })
  expect list.best() == 7
}
