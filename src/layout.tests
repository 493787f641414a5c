import ./picture { Color, black, gray }
import ./plain/cell as plain_cell
import ./plain/layout as plain_layout
import ./samples { album_of, random_patterns, sketchy_source, source_of, strip_of }

fn Layout.placements(self) -> List<Placement> {
  List.filled_by(@board.slot_of.size, index => @board.placement_of(index))
}

// Moves the cells from this slot on, whatever they found before.
fn Layout.move_from(edit self, cells: Album, start: Size, neighbors: Neighbors) {
  for edit slot in @slots { slot.found = Match {} }
  @improve_placements(cells, start, @slots.size, @turn(neighbors, []))
}

fn Layout.total_cost(self, cells: Album) -> F32 {
  plain_cells = cells.kind_of.map(kind => plain_cell.Cell.of(cells.pixels_of(kind)))
  plain = plain_layout.Layout {
    tiles: @board.tiles,
    placements: @placements(),
    line_weight: @line_weight,
  }

  var total = F32(0)
  for i, placed in @placements() { total += plain.cost_of(plain_cells, i, placed, :as_painted) }
  total
}

fn cells_of(patterns: [Tile]) -> Album { album_of([source_of(strip_of(patterns))]) }

test "a tile that isn't pinned is fitted to its cells" {
  [wanted] = random_patterns(1) else panic("there's one")
  cells = cells_of([wanted, ~wanted])
  near = wanted ^ 0x0010_0000_0400_0000
  pinned = each(0, 1)
  var layout = Layout.of(cells, [near], 0.0)
  layout.refine(cells, pinned)
  expect layout.board.tiles[0] == if pinned == 1 { near } else { wanted }
}

test "a speck is dropped rather than drawn with a tile that's nothing like it" {
  cells = cells_of([1])
  var layout = Layout.of(cells, [0xFFFF_FFFF], 0.0)
  layout.refine(cells, pinned: 1)
  expect layout.placements()[0].is_flat() and layout.placements()[0].paper == black
}

test "a cell that has gone flat searches afresh, since it now has the first tile to recolor" {
  cells = cells_of([1])
  var layout = Layout.of(cells, [0xFFFF_FFFF], 0.0)
  layout.board.shown[0].placement = cells.cell(0).place(0, Pose {})
  layout.move_from(cells, 0, :as_painted)
  expect layout.placements()[0].is_flat() and layout.slots[0].found == Match {}
}

test "a ramp gets the colors that suit its tile" {
  cells = album_of([source_of(picture.paint(8, 8, (_, y) => gray(u8(30 * y))))])
  var layout = Layout.of(cells, [0xFFFF_FF00_0000_0000], 0.0)
  layout.refine(cells, pinned: 1)

  // The ramp is symmetrical, so the tile fits as well either way up.
  placed = layout.placements()[0]
  expect (placed.ink.red, placed.paper.red)
    == if placed.flip.vertical { (180, 60) } else { (30, 150) }
}

test "each turn lowers the cost or leaves it, and invents no color" (
  pixels: [[Color; 64]; 3],
  tiles: [Tile; 2],
  minds_lines: Bool,
) {
  cells = album_of(pixels.map(one => source_of(picture.paint(8, 8, (x, y) => one[8 * y + x]))))
  var layout = Layout.of(cells, copy tiles[..], F32(Int(minds_lines)))
  for edit slot in layout.slots { slot.is_exact = false }
  var cost = layout.total_cost(cells)
  for turn in 0..4 {
    if turn % 2 == 0 {
      layout.move_from(cells, 0, :as_painted)
    } else {
      _ = layout.improve_tiles(cells, 0)
    }

    before = replace(edit cost, layout.total_cost(cells))
    expect cost <= before + 0.001
  }

  for i, placed in layout.placements() {
    expect pixels[i].has(placed.paper) and pixels[i].has(placed.ink)
  }
}

const line: Tile = 0x0000_00FF_0000_0000

test "a line takes a worse tile in order to meet its neighbors" {
  nicked: Tile = 0x0000_007E_0000_0000  // Two pixels are wrong, and they're the line's ends.
  bent: Tile = 0x0000_3CC3_0000_0000    // Eight are wrong, but it joins up.
  cells = cells_of([line, line, line])
  (weight, expected) = each((F32(0), nicked), (F32(2), bent))
  var layout = Layout.of(cells, [nicked, bent], weight)
  layout.move_from(cells, layout.first_odd, :as_painted)
  expect layout.placements()[1].pattern(layout.board.tiles) == expected
}

test "a line moves to meet a neighbor that has had to move" {
  lower: Tile = 0x0000_0000_0F00_F000
  rising: Tile = 0x0000_001F_E000_0000
  cells = cells_of([line, line])
  var layout = Layout.of(cells, [lower, rising, line ^ tile.bit_for(27)], 2.0)
  layout.board.shown[0].placement = cells.cell(0).place(0, Pose {})
  layout.move_from(cells, layout.first_odd, :as_painted)
  expect layout.placements()[1].tile == 2
  layout.move_from(cells, layout.first_odd, :as_placed)
  expect layout.placements()[1].pattern(layout.board.tiles) == rising
}

test "it ends with the plain version's tiles and placements" (
  colors: [Color; 4],
  seed: u16,
  line_weight: u8,
) {
  set_time_limit(120s)
  art = sketchy_source(colors, seed)
  (cells, plain_cells) = (album_of([art]), plain_cell.cut(art))
  tiles: TileSet = [cells.cell(0).pattern, cells.cell(5).pattern ^ 1, 0xFFFF_FFFF, Tile(seed % 2)]
  var layout = Layout.of(cells, tiles, F32(line_weight) / 200.0)
  var plain = plain_layout.Layout.of(plain_cells, tiles, layout.line_weight)
  layout.refine(cells, pinned: 1)
  plain.refine(plain_cells, pinned: 1)
  expect layout.board.tiles == plain.tiles and layout.placements() == plain.placements
}

// That's more than one task's slots, and more kinds than the cache of demands has room for.
test "a layout of 2,400 cells ends with the plain version's tiles and placements" {
  set_time_limit(120s)
  sources = List.filled_by(200, seed => {
    sketchy_source(
      [black, gray(u8(255 - seed / 2)), Color { red: 200, green: u8(seed), blue: 0 }, gray(90)],
      seed,
    )
  })

  (cells, plain_cells) = (album_of(sources), sources.flat_map(art => plain_cell.cut(art)))
  tiles: TileSet = [0xFF << 24, 0x1010_1010_1010_1018, 0xFFFF_FFFF, 0xAA55_AA55_AA55_AA50]
  var layout = Layout.of(cells, tiles, 0.2)
  var plain = plain_layout.Layout.of(plain_cells, tiles, 0.2)
  expect cells.kinds.size > 1024 and layout.first_odd > 1024
  layout.refine(cells, pinned: 1)
  plain.refine(plain_cells, pinned: 1)
  expect layout.board.tiles == plain.tiles and layout.placements() == plain.placements
}

// This is `refine`, but every cell searches every tile on every turn.
fn Layout.refine_forgetfully(edit self, cells: Album) {
  @move_from(cells, 0, :as_painted)
  for _ in 0..refining_rounds {
    @sums = []
    @follow_tiles(cells, @improve_tiles(cells, 0))
    for (start, end) in [(0, @first_odd), (@first_odd, @slots.size)] {
      for edit slot in @slots { slot.found = Match {} }
      @improve_placements(cells, start, end, @turn(:as_placed, []))
    }
  }
}

// The plain version is too slow for whole screens.
test "on the demo's screens, skipping the cells that no change affects makes no difference" {
  set_time_limit(120s)
  cells = album_of(samples.demo_pictures().map(art => source_of(art)))
  tiles: TileSet = List.filled_by(each(3, 40), i => cells.kinds[29 * i].cell.pattern)
  var layout = Layout.of(cells, tiles, 0.2), forgetful = Layout.of(cells, tiles, 0.2)
  layout.refine(cells, pinned: 0)
  forgetful.refine_forgetfully(cells)
  expect layout.board.tiles == forgetful.board.tiles
  expect layout.placements() == forgetful.placements()
}
