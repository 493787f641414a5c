// The imaginary machine: what it stores, and how it draws a screen from that.

import cpu/simd512
import ./picture { Pixels, Color, Picture }
import ./tile { Flip, Spot, Tile }

pub const max_tiles = 256

pub type TileCount = Int where 1 <= it <= max_tiles
pub type TileSet = List<Tile> where 1 <= it.size <= max_tiles

// What the machine shows in one cell of a screen.
pub data Placement { tile: u8, flip: Flip, paper: Color, ink: Color }

pub const blank = Placement { tile: 0, flip: Flip {}, paper: picture.black, ink: picture.black }

pub fn Placement.is_flat(self) -> Bool { @paper == @ink }

// Returns where the cell has ink.
pub fn Placement.pattern(self, tiles: [Tile]) -> Tile {
  require @tile < tiles.size

  @flip.apply(tiles[@tile])
}

pub fn Placement.color_at(self, tiles: [Tile], spot: Spot) -> Color {
  require @tile < tiles.size

  if tile.has_ink(tiles[@tile], @flip.source_of(spot)) { @ink } else { @paper }
}

pub inline fn Placement.pixels(self, tiles: [Tile]) -> Pixels {
  require @tile < tiles.size

  picture.stamp(@pattern(tiles), @paper, @ink)
}

// A number of cells across or down. The limit is that of a picture.
pub type CellCount = Int where 1 <= it < 1 << 28

// The cells are in rows, from the top left.
pub data Screen { columns: CellCount, rows: CellCount, cells: List<Placement> }
  where cells.size == columns * rows

pub simd fn Screen.draw(self, tiles: [Tile]) -> Picture {
  require every cell in @cells { cell.tile < tiles.size }

  simd512.enable()
  var drawn = picture.all_black(8 * @columns, 8 * @rows)
  for row in 0..@rows {
    for column in 0..@columns {
      drawn.set_cell(8 * column, 8 * row, @cells[row * @columns + column].pixels(tiles))
    }
  }

  drawn
}
