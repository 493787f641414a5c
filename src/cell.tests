import random
import ./array
import ./picture { gray }
import ./plain/cell as plain_cell
import ./samples { album_of, source_of }
import ./source { Source }
import ./tile { has_ink }

fn cut(art: Source) -> List<Cell> {
  all = album_of([art])
  all.kind_of.map(kind => all.kinds[kind].cell)
}

fn cell_where(color_at: fn(Int) -> Color) -> Cell {
  cut(source_of(picture.paint(8, 8, (x, y) => color_at(8 * y + x))))[0]
}

fn Cell.as_drawn(self, spot: Int) -> Color {
  if has_ink(@pattern, spot) { @ink } else { @paper }
}

test "a cell of one or two colors is kept exactly" (pattern: Tile, first: Color, second: Color) {
  pixels: [Color; 64] = array.filled_by(spot => if has_ink(pattern, spot) { first } else { second })
  cell = cell_where(spot => pixels[spot])
  expect not cell.has_extra_colors
  expect cell.is_flat() == (first == second or pattern == 0 or ~pattern == 0)
  for spot in 0..64 { expect cell.as_drawn(spot) == pixels[spot] }
}

test "a cell of more colors gets two of its own" (pixels: [Color; 64]) {
  cell = cell_where(spot => pixels[spot])
  expect cell.has_extra_colors == (Set.of(pixels).size > 2)
  expect pixels.has(cell.paper) and pixels.has(cell.ink)
  expect cell.is_flat() == (Set.of(pixels).size == 1)
  expect cell.is_flat() or (cell.pattern != 0 and ~cell.pattern != 0)
}

test "a stray third color joins the nearer of the other two" {
  cell = cell_where(spot => gray(if spot == 0 { 255 } else if spot < 32 { 200 } else { 10 }))
  for spot in 0..64 {
    expect cell.as_drawn(spot) == gray(if spot < 32 { 200 } else { 10 })
  }
}

test "colors that differ by the least amount are still told apart" {
  cell = cell_where(spot => Color { red: 255, green: 255, blue: u8(255 - spot % 3) })
  expect cell.has_extra_colors and not cell.is_flat()
}

test "cells are cut in rows" {
  cells = cut(source_of(picture.paint(24, 16, (x, y) => gray(u8(x / 8 + 10 * (y / 8)))), [4]))
  expect cells.map(cell => cell.paper.red) == [0, 1, 2, 10, 11, 12]
  expect cells.map(cell => cell.is_protected) == [false, false, false, false, true, false]
}

// With few colors, many pixels are equally far from an average.
test "cells get the plain version's colors" (colors: [Color; 7], seed: u16) {
  var rng = random.new(seed)
  art = source_of(picture.paint(8 * (lanes + 1), 8, (x, _) => colors[rng.below(1 + x / 8 % 7)]))
  plain = plain_cell.cut(art)
  for i, cell in cut(art) {
    expect (cell.paper, cell.ink, cell.pattern) == (plain[i].paper, plain[i].ink, plain[i].pattern)
    expect cell.has_extra_colors == plain[i].has_extra_colors
    expect cell.place_flat() == plain[i].place_flat()
  }
}
