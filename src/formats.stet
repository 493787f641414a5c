// The machine's two kinds of file. README.md gives their layouts.

must not panic

import crc
import ./machine { CellCount, Placement, Screen, TileSet }
import ./picture { Color }
import ./tile { Flip, Tile }

const tile_size = 8
const map_signature = "TMAP"
const header_size = 16
const cell_size = 8

pub table Problem | message: Str {
  not_tiles       | "a tile set is 1 to 256 tiles of 8 bytes each"
  not_map         | "it isn't a screen map"
  wrong_size      | "the map's length doesn't match its columns and rows"
  other_tiles     | "the map was made for a different tile set"
  bad_cell        | "the map has a cell with a missing tile or an unknown flip"
}

pub fn encode_tiles(tiles: TileSet) -> List<u8> {
  claim result.size == tile_size * tiles.size
  claim holds_tiles(result, tiles)

  var file = List<u8>()
  for pattern in tiles { file.put_be64(pattern) }
  file
}

// Each tile is eight bytes, with its top row first.
pub spec fn holds_tiles(file: [u8], tiles: [Tile]) -> Bool {
  file.size == 8 * tiles.size and every i in 0..tiles.size { file.load_be64(8 * i) == tiles[i] }
}

pub fn decode_tiles(file: [u8]) -> TileSet {
  claim every tiles: TileSet {
    if holds_tiles(file, tiles) { succeeds and result == tiles }
  }

  if file.size % tile_size != 0 { fail Problem.not_tiles }
  tiles: List<Tile> = List.filled_by(file.size / tile_size, i => file.load_be64(i * tile_size))
  TileSet.of(tiles) else fail Problem.not_tiles
}

// A map records this, so that one left from another run can't be drawn with the wrong tiles.
pub fn checksum(tiles: TileSet) -> u32 { crc.crc32(0, encode_tiles(tiles)) }

// The file is a map of this screen, as README.md lays one out.
pub spec fn holds_screen(file: [u8], screen: Screen, tiles_checksum: u32) -> Bool {
  file.size == 16 + 8 * screen.cells.size
    and file.starts_with("TMAP")
    and file.load_be32(4) == screen.columns
    and file.load_be32(8) == screen.rows
    and file.load_be32(12) == tiles_checksum
    and every i in 0..screen.cells.size { holds_cell(file, 16 + 8 * i, screen.cells[i]) }
}

spec fn holds_cell(file: [u8], at: Int, cell: Placement) -> Bool {
  0 <= at <= file.size - 8
    and file[at] == cell.tile
    and file[at + 1] == Int(cell.flip.horizontal) + 2 * Int(cell.flip.vertical)
    and Color { red: file[at + 2], green: file[at + 3], blue: file[at + 4] } == cell.paper
    and Color { red: file[at + 5], green: file[at + 6], blue: file[at + 7] } == cell.ink
}

pub fn encode_map(screen: Screen, tiles: TileSet) -> List<u8> {
  claim holds_screen(result, screen, checksum(tiles))

  var file = copy map_signature.bytes
  file.put_be32(u32(screen.columns))
  file.put_be32(u32(screen.rows))
  file.put_be32(checksum(tiles))
  spec header = file
  for done, cell in screen.cells {
    invariant file.size == 16 + 8 * done and file[..16] == header
    invariant every i in 0..done { holds_cell(file, 16 + 8 * i, screen.cells[i]) }

    file.extend(encode_cell(cell))
  }

  file
}

pub fn decode_map(file: [u8], tiles: TileSet) -> Screen {
  claim if succeeds {
    every cell in result.cells { cell.tile < tiles.size }
  }

  claim if succeeds { holds_screen(file, result, checksum(tiles)) }
  claim every screen: Screen {
    if holds_screen(file, screen, checksum(tiles))
        and (every cell in screen.cells { cell.tile < tiles.size }) {
      succeeds and result == screen
    }
  }

  if file.size < header_size or not file.starts_with(map_signature) { fail Problem.not_map }
  columns = CellCount.of(file.load_be32(4)) else fail Problem.not_map
  rows = CellCount.of(file.load_be32(8)) else fail Problem.not_map
  count = columns * rows
  if file.size != header_size + count * cell_size { fail Problem.wrong_size }
  if file.load_be32(12) != checksum(tiles) { fail Problem.other_tiles }

  var cells = List<Placement>()
  for i in 0..count {
    invariant cells.size == i and every k in 0..i {
      cells[k].tile < tiles.size and holds_cell(file, 16 + 8 * k, cells[k])
    }

    at = header_size + i * cell_size
    cell = decode_cell(file[at..at + cell_size]) else fail Problem.bad_cell
    if cell.tile >= tiles.size { fail Problem.bad_cell }
    cells.push(cell)
  }

  Screen { columns, rows, cells }
}

fn encode_cell(cell: Placement) -> [u8; cell_size] {
  claim decode_cell(result) == cell

  flips = u8(Int(cell.flip.horizontal) + 2 * Int(cell.flip.vertical))
  (paper, ink) = (cell.paper, cell.ink)
  [cell.tile, flips, paper.red, paper.green, paper.blue, ink.red, ink.green, ink.blue]
}

fn decode_cell(bytes: [u8]) -> Placement? {
  require bytes.size == cell_size

  if bytes[1] > 3 { return none }
  Placement {
    tile: bytes[0],
    flip: Flip { horizontal: bytes[1] % 2 == 1, vertical: bytes[1] >= 2 },
    paper: Color { red: bytes[2], green: bytes[3], blue: bytes[4] },
    ink: Color { red: bytes[5], green: bytes[6], blue: bytes[7] },
  }
}
