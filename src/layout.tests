import ./picture { black, gray }
import ./samples { random_patterns, source_of, strip_of }

fn Layout.total_cost(self, cells: [Cell]) -> F32 {
  var total = F32(0)
  for i, placed in @placements { total += @cost_of(cells, i, placed) }
  total
}

fn cells_of(patterns: [Tile]) -> List<Cell> { cell.cut(source_of(strip_of(patterns))) }

test "a tile that isn't pinned is fitted to its cells" {
  [wanted] = random_patterns(1) else panic("there's one")
  cells = cells_of([wanted, ~wanted])
  near = wanted ^ 0x0010_0000_0400_0000
  pinned = each(0, 1)
  var layout = Layout.of(cells, [near])
  layout.refine(cells, pinned)
  expect layout.tiles[0] == if pinned == 1 { near } else { wanted }
}

test "a speck is dropped rather than drawn with a tile that's nothing like it" {
  cells = cells_of([1])
  var layout = Layout.of(cells, [0xFFFF_FFFF])
  layout.refine(cells, pinned: 1)
  expect layout.placements[0].is_flat() and layout.placements[0].paper == black
}

test "a ramp gets the colors that suit its tile" {
  cells = cell.cut(source_of(picture.paint(8, 8, (_, y) => gray(u8(30 * y)))))
  var layout = Layout.of(cells, [0xFFFF_FF00_0000_0000])
  layout.refine(cells, pinned: 1)
  expect Set.of([layout.placements[0].paper, layout.placements[0].ink])
    == Set.of([gray(30), gray(150)])
}

test "each turn lowers the cost or leaves it, and invents no color" (
  pixels: [[Color; 64]; 3],
  tiles: [Tile; 2],
) {
  cells = pixels.map(one => Cell.of(one))
  var layout = Layout.of(cells, copy tiles[..])
  var cost = layout.total_cost(cells)
  for turn in 0..4 {
    if turn % 2 == 0 { layout.improve_placements(cells) } else { layout.improve_tiles(cells, 0) }
    before = replace(edit cost, layout.total_cost(cells))
    expect cost <= before + 0.001
  }

  for i, placed in layout.placements {
    expect cells[i].pixels.has(placed.paper) and cells[i].pixels.has(placed.ink)
  }
}
