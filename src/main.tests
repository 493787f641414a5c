// These tests run the real main on a simulated machine.
import server/scenarios { CommandResult, read_file_bytes, run_command, write_file }
import ./machine { Placement, Screen, TileSet }
import ./picture { Picture, black, white }
import ./tile { Flip }

fn with_tool(scene: fn()) { scenarios.run(main, autostart: false, scene) }

fn saved(path: Str) -> List<u8> { read_file_bytes(path) else panic("{path} wasn't written") }

fn saved_picture(path: Str) -> Picture { png.decode(saved(path)).picture }

fn failure(exit_code: u8, message: Str) -> CommandResult {
  CommandResult { exit_code, stderr: "tilesqueeze: {message}\n" }
}

// Writes a tile with one dot near its top left, and a map that shows it with each flip.
fn write_dots() {
  tiles: TileSet = [0x4000_0000_0000_0000]
  cells = tile.flips.map(flip => Placement { tile: 0, flip, paper: black, ink: white })
  write_file("dots.bin", formats.encode_tiles(tiles))
  write_file("dots.map", formats.encode_map(Screen { columns: 2, rows: 2, cells }, tiles))
}

test "draw shows each flip" with scenarios {
  with_tool(() => {
    write_dots()
    expect run_command("draw dots.bin dots.map -o dots.png") == CommandResult {}
    expect saved_picture("dots.png")
      == picture.paint(16, 16, (x, y) => if x is 1 | 14 and y is 0 | 15 { white } else { black })
  })
}

test "draw says what's wrong with its files" with scenarios {
  with_tool(() => {
    write_dots()
    write_file("other.bin", "12345678")
    expect run_command("draw other.bin dots.map -o x.png")
      == failure(2, "dots.map: the map was made for a different tile set")
    expect run_command("draw dots.bin no.map -o x.png")
      == failure(2, "no.map: no such file or folder")
    expect run_command("draw dots.bin dots.map -o ./dots.map")
      == failure(2, "dots.map: an output would overwrite it")
    expect run_command("draw dots.bin dots.map -o no/x.png").exit_code == 3
  })
}
