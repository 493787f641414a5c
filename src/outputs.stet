// The files that a job writes.

import printf
import ./album { Album }
import ./damage
import ./formats
import ./machine { Screen, TileSet }
import ./picture { Color, Picture }
import ./png
import ./source { Source }
import ./squeeze { Squeezed }
import ./tile { has_ink, side }

pub data File { name: Text, contents: List<u8> }

// `report` is a summary for the terminal.
pub data Outputs { files: List<File>, report: Text }

const tile_files = ["tiles.bin", "tiles.png"]

fn screen_files(name: Str) -> [Text; 3] {
  ["{name}.map", "{name}.preview.png", "{name}.damage.png"]
}

// Returns the name of every file that's written for pictures with these names.
pub fn file_names(names: [Text]) -> List<Text> {
  tile_files.map(name => "{name}") + names.flat_map(name => screen_files(name).list())
}

pub fn Outputs.of_tiles(squeezed: Squeezed) -> Outputs {
  claim result.files.size == 2 and result.files[0].name == "tiles.bin"
  claim formats.holds_tiles(result.files[0].contents, squeezed.tiles)

  [binary, sheet] = tile_files
  patterns = squeezed.patterns.with_noun("pattern", "patterns")
  Outputs {
    files: [
      File { name: binary, contents: formats.encode_tiles(squeezed.tiles) },
      File { name: sheet, contents: png.encode(tile_sheet(squeezed.tiles)) },
    ],
    report: "{patterns} in {squeezed.tiles.size.with_noun("tile", "tiles")}\n",
  }
}

pub fn Outputs.of_screen(name: Str, cells: Album, squeezed: Squeezed, number: Size) -> Outputs {
  require number < cells.pages.size, number < squeezed.screens.size
  spec screen = squeezed.screens[number]
  claim result.files.map(file => file.name)
    == ["{name}.map", "{name}.preview.png", "{name}.damage.png"]
  claim formats.holds_screen(result.files[0].contents, screen, formats.checksum(squeezed.tiles))

  // The preview is that map's screen, and the damage is measured against the artist's own picture.
  claim any preview: Picture {
    screen.looks_like(squeezed.tiles, preview)
      and result.files[1].contents == png.encode(preview)
      and any map: Picture {
        damage.shows_damage(map, cells.sources[number], preview)
          and result.files[2].contents == png.encode(map)
      }
  }

  art = cells.source(number)
  [map_name, preview_name, damage_name] = screen_files(name)
  map_file = formats.encode_map(squeezed.screens[number], squeezed.tiles)
  preview = draw_files(formats.encode_tiles(squeezed.tiles), map_file)
  found = damage.assess(art, cells.crossings(cells.pages[number]), preview)
  Outputs {
    files: [
      File { name: map_name, contents: map_file },
      File { name: preview_name, contents: png.encode(preview) },
      File { name: damage_name, contents: png.encode(found.map) },
    ],
    report: "{printf.replace_control_chars(name)}: {summary(art, found)}\n",
  }
}

fn summary(art: Source, found: damage.Damage) -> Text {
  cells = "{found.changed_cells.with_commas()} of {art.is_protected.size.with_commas()} cells"
  protected = art.is_protected.count(is_protected => is_protected).with_commas()
  pixels = found.changed_pixels.with_noun("pixel", "pixels")
  broken = found.broken_pixels.with_commas()
  "{cells} changed, {protected} protected; {pixels} changed, {broken} where a line breaks"
}

// A preview is drawn from the very bytes that are written, so it can't differ from them.
fn draw_files(tile_file: [u8], map_file: [u8]) -> Picture {
  claim every tiles: TileSet {
    every screen: Screen {
      if formats.holds_tiles(tile_file, tiles)
          and formats.holds_screen(map_file, screen, formats.checksum(tiles)) {
        screen.looks_like(tiles, result)
      }
    }
  }

  tiles = formats.decode_tiles(tile_file) catch _ { panic("a new tile set can be read") }
  screen = formats.decode_map(map_file, tiles) catch _ { panic("a new map can be read") }
  screen.draw(tiles)
}

const sheet_columns = 16
const grid_color = Color { red: 60, green: 70, blue: 120 }

// Shows the tiles in order, in white on black, with a line around each.
fn tile_sheet(tiles: TileSet) -> Picture {
  pitch = side + 1
  picture.paint(
    sheet_columns * pitch + 1,
    tiles.size.ceil_div(sheet_columns) * pitch + 1,
    (x, y) => {
      if x % pitch == 0 or y % pitch == 0 { return grid_color }
      pattern = tiles.get(y / pitch * sheet_columns + x / pitch) else return grid_color
      if has_ink(pattern, (y % pitch - 1) * side + x % pitch - 1) {
        picture.white
      } else {
        picture.black
      }
    },
  )
}

test "the sheet shows the seventeenth tile at the start of its second row" {
  sheet = tile_sheet(List.filled(16, u64(0)) + [tile.bit_for(1)])
  expect sheet.height == 19 and sheet.at(2, 10) == picture.white
  expect sheet.pixels.count(color => color == picture.white) == 1
}
