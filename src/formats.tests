const two_tiles: TileSet = [0x8000_0000_0000_0000, 0x0102_0304_0506_0708]

fn one_cell_map() -> List<u8> {
  paper = Color { red: 1, green: 2, blue: 3 }
  cell = Placement { tile: 1, flip: Flip { vertical: true }, paper, ink: picture.gray(9) }
  encode_map(Screen { columns: 1, rows: 1, cells: [cell] }, two_tiles)
}

test "the files are laid out as README.md says" {
  expect encode_tiles(two_tiles) == [0x80, 0, 0, 0, 0, 0, 0, 0, 1, 2, 3, 4, 5, 6, 7, 8]
  expect one_cell_map()[..12] == "TMAP".bytes + [0, 0, 0, 1, 0, 0, 0, 1]
  expect one_cell_map().be32(12) == crc.crc32(0, encode_tiles(two_tiles))
  expect one_cell_map()[16..] == [1, 2, 1, 2, 3, 9, 9, 9]
}

test "tiles and maps read back as they were written" (tiles: TileSet, row: List<Placement>) {
  expect decode_tiles(encode_tiles(tiles)) == tiles

  columns = CellCount.of(row.size) else return
  cells = (row + row.reversed()).map(cell => Placement { ..cell, tile: u8(cell.tile % tiles.size) })
  screen = Screen { columns, rows: 2, cells }
  expect decode_map(encode_map(screen, tiles), tiles) == screen
}

test "a tile set has 1 to 256 whole tiles" {
  expect decode_tiles(List.filled(2048, u8(0))).size == 256
  expect decode_tiles(List.filled(each(0, 7, 9, 2056), u8(0))) fails :not_tiles
}

test "invalid maps are refused" {
  expect decode_map("TMAP", two_tiles) fails :not_map
  expect decode_map(one_cell_map() + [0], two_tiles) fails :wrong_size
  expect decode_map(one_cell_map(), [two_tiles[1], two_tiles[0]]) fails :other_tiles

  var file = one_cell_map()
  (at, value) = each((16, u8(2)), (17, u8(4)))
  file[at] = value
  expect decode_map(file, two_tiles) fails :bad_cell
}
