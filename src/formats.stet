// The machine's two kinds of file. README.md gives their layouts.

must not panic

import crc
import ./machine { CellCount, Placement, Screen, TileSet }
import ./picture { Color }
import ./tile { Flip, Tile }

const tile_size = 8
const map_signature = "TMAP"
const header_size = 16
const cell_size = 8

pub table Problem | message: Str {
  not_tiles       | "a tile set is 1 to 256 tiles of 8 bytes each"
  not_map         | "it isn't a screen map"
  wrong_size      | "the map's length doesn't match its columns and rows"
  other_tiles     | "the map was made for a different tile set"
  bad_cell        | "the map has a cell with a missing tile or an unknown flip"
}

pub fn encode_tiles(tiles: TileSet) -> List<u8> {
  claim result.size == tile_size * tiles.size

  var file = List<u8>()
  for pattern in tiles { file.put_be64(pattern) }
  file
}

pub fn decode_tiles(file: [u8]) -> TileSet {
  if file.size % tile_size != 0 { fail Problem.not_tiles }
  tiles: List<Tile> = List.filled_by(file.size / tile_size, i => file.load_be64(i * tile_size))
  TileSet.of(tiles) else fail Problem.not_tiles
}

// A map records this, so that one left from another run can't be drawn with the wrong tiles.
fn checksum(tiles: TileSet) -> u32 { crc.crc32(0, encode_tiles(tiles)) }

pub fn encode_map(screen: Screen, tiles: TileSet) -> List<u8> {
  var file = copy map_signature.bytes
  file.put_be32(u32(screen.columns))
  file.put_be32(u32(screen.rows))
  file.put_be32(checksum(tiles))
  for cell in screen.cells { file.extend(encode_cell(cell)) }
  file
}

pub fn decode_map(file: [u8], tiles: TileSet) -> Screen {
  claim if succeeds {
    every cell in result.cells { cell.tile < tiles.size }
  }

  if file.size < header_size or not file.starts_with(map_signature) { fail Problem.not_map }
  columns = CellCount.of(file.load_be32(4)) else fail Problem.not_map
  rows = CellCount.of(file.load_be32(8)) else fail Problem.not_map
  count = columns * rows
  if file.size != header_size + count * cell_size { fail Problem.wrong_size }
  if file.load_be32(12) != checksum(tiles) { fail Problem.other_tiles }

  var cells = List<Placement>()
  for i in 0..count {
    at = header_size + i * cell_size
    cell = decode_cell(file[at..at + cell_size]) else fail Problem.bad_cell
    if cell.tile >= tiles.size { fail Problem.bad_cell }
    cells.push(cell)
  }

  Screen { columns, rows, cells }
}

fn encode_cell(cell: Placement) -> [u8; cell_size] {
  claim decode_cell(result) == cell

  flips = u8(Int(cell.flip.horizontal) + 2 * Int(cell.flip.vertical))
  (paper, ink) = (cell.paper, cell.ink)
  [cell.tile, flips, paper.red, paper.green, paper.blue, ink.red, ink.green, ink.blue]
}

fn decode_cell(bytes: [u8]) -> Placement? {
  require bytes.size == cell_size

  if bytes[1] > 3 { return none }
  Placement {
    tile: bytes[0],
    flip: Flip { horizontal: bytes[1] % 2 == 1, vertical: bytes[1] >= 2 },
    paper: Color { red: bytes[2], green: bytes[3], blue: bytes[4] },
    ink: Color { red: bytes[5], green: bytes[6], blue: bytes[7] },
  }
}
