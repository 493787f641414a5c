// The imaginary machine: what it stores, and how it draws a screen from that.

import cpu/simd512
import ./picture { Pixels, Color, Picture }
import ./tile { Flip, Spot, Tile }

pub const max_tiles = 256

pub type TileCount = Int where 1 <= it <= max_tiles
pub type TileSet = List<Tile> where 1 <= it.size <= max_tiles

// What the machine shows in one cell of a screen.
pub data Placement { tile: u8, flip: Flip, paper: Color, ink: Color }

pub const blank = Placement { tile: 0, flip: Flip {}, paper: picture.black, ink: picture.black }

pub fn Placement.is_flat(self) -> Bool { @paper == @ink }

// What the machine shows at one spot of a cell, as README.md describes it.
pub spec fn Placement.shows(self, tiles: [Tile], spot: Spot) -> Color {
  x = if @flip.horizontal { 7 - spot % 8 } else { spot % 8 }
  y = if @flip.vertical { 7 - spot / 8 } else { spot / 8 }
  if tile.has_ink(tiles.get(@tile) else 0, 8 * y + x) { @ink } else { @paper }
}

// Returns where the cell has ink.
pub fn Placement.pattern(self, tiles: [Tile]) -> Tile {
  require @tile < tiles.size

  @flip.apply(tiles[@tile])
}

pub fn Placement.color_at(self, tiles: [Tile], spot: Spot) -> Color {
  require @tile < tiles.size

  if tile.has_ink(tiles[@tile], @flip.source_of(spot)) { @ink } else { @paper }
}

pub inline fn Placement.pixels(self, tiles: [Tile]) -> Pixels {
  require @tile < tiles.size
  claim every spot in 0..64 { result[spot] == @shows(tiles, spot) }

  picture.stamp(@pattern(tiles), @paper, @ink)
}

// A number of cells across or down. The limit is that of a picture.
pub type CellCount = Int where 1 <= it < 1 << 28

// The cells are in rows, from the top left.
pub data Screen { columns: CellCount, rows: CellCount, cells: List<Placement> }
  where cells.size == columns * rows

// What the machine shows at one pixel of a screen.
pub spec fn Screen.shows(self, tiles: [Tile], x: Size, y: Size) -> Color {
  (@cells.get(y / 8 * @columns + x / 8) else blank).shows(tiles, tile.spot_at(x, y))
}

// The picture is what the machine shows, pixel for pixel.
pub spec fn Screen.looks_like(self, tiles: [Tile], drawn: Picture) -> Bool {
  drawn.width == 8 * @columns and drawn.height == 8 * @rows and every y in 0..drawn.height {
    every x in 0..drawn.width { drawn.pixel(x, y) == @shows(tiles, x, y) }
  }
}

pub simd fn Screen.draw(self, tiles: [Tile]) -> Picture {
  require every cell in @cells { cell.tile < tiles.size }
  claim @looks_like(tiles, result)

  simd512.enable()
  var drawn = picture.all_black(8 * @columns, 8 * @rows)
  for row in 0..@rows {
    for column in 0..@columns {
      invariant every y in 0..8 * row + 8 {
        every x in 0..drawn.width {
          if y < 8 * row or x < 8 * column { drawn.pixel(x, y) == @shows(tiles, x, y) }
        }
      }

      drawn.set_cell(8 * column, 8 * row, @cells[row * @columns + column].pixels(tiles))
    }
  }

  drawn
}

// The machine shows exactly these pixels.
pub spec fn Placement.draws(self, tiles: [Tile], pixels: Pixels) -> Bool {
  @tile < tiles.size and every spot in 0..64 { @shows(tiles, spot) == pixels[spot] }
}

// Some tile of these, in some flip and some two colors, shows exactly these pixels.
pub spec fn can_draw(tiles: [Tile], pixels: Pixels) -> Bool {
  any placed: Placement { placed.draws(tiles, pixels) }
}
