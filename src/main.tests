// These tests run the real main on a simulated machine.
import server/scenarios {
  CommandResult, check_concurrent, read_file_bytes, run_command, write_file,
}
import ./machine { Placement, Screen, TileSet }
import ./picture { Picture, black, white }
import ./samples { Stamp, picture_of, random_patterns, strip_of }
import ./tile

// 16x8 and black, with the pixel at 9,2 half transparent.
const clear_png: [u8] = embed "../test/clear.png"

// 16x8 in 16-bit gray. Its left cell is 255 out of 65,535, and its right one is black.
const low_mask_png: [u8] = embed "../test/low-mask.png"

fn with_tool(scene: fn()) { scenarios.run(main, autostart: false, scene) }

fn saved(path: Str) -> List<u8> { read_file_bytes(path) else panic("{path} wasn't written") }

fn saved_picture(path: Str) -> Picture { png.decode(saved(path)).picture }

fn failure(exit_code: u8, message: Str) -> CommandResult {
  CommandResult { exit_code, stderr: "tilesqueeze: {message}\n" }
}

// Writes a tile with one dot near its top left, and a map that shows it with each flip.
fn write_dots() {
  tiles: TileSet = [0x4000_0000_0000_0000]
  cells = tile.flips.map(flip => Placement { tile: 0, flip, paper: black, ink: white })
  write_file("dots.bin", formats.encode_tiles(tiles))
  write_file("dots.map", formats.encode_map(Screen { columns: 2, rows: 2, cells }, tiles))
}

test "draw shows each flip" with scenarios {
  with_tool(() => {
    write_dots()
    expect run_command("draw dots.bin dots.map -o dots.png") == CommandResult {}
    expect saved_picture("dots.png")
      == picture.paint(16, 16, (x, y) => if x is 1 | 14 and y is 0 | 15 { white } else { black })
  })
}

test "draw says what's wrong with its files" with scenarios {
  with_tool(() => {
    write_dots()
    write_file("other.bin", "12345678")
    expect run_command("draw other.bin dots.map -o x.png")
      == failure(2, "dots.map: the map was made for a different tile set")
    expect run_command("draw dots.bin no.map -o x.png")
      == failure(2, "no.map: no such file or folder")
    expect run_command("draw dots.bin dots.map -o ./dots.map")
      == failure(2, "dots.map: an output would overwrite it")
    expect run_command("draw dots.bin dots.map -o no/x.png").exit_code == 3
  })
}

fn write_picture(path: Str, art: Picture) { write_file(path, png.encode(art)) }

// Checks that the written map and tiles give the written preview, and returns it.
fn checked_preview(name: Str) -> Picture {
  expect run_command("draw out/tiles.bin out/{name}.map -o drawn.png") == CommandResult {}
  preview = saved_picture("out/{name}.preview.png")
  expect saved_picture("drawn.png") == preview
  preview
}

test "pack shares tiles between pictures" with scenarios {
  with_tool(() => {
    patterns = random_patterns(3)
    (title, credits) = (strip_of(patterns), strip_of([~patterns[1], 0]))
    write_picture("title.png", title)
    write_picture("the.end.png", credits)
    expect run_command("pack ./title.png the.end.png -o out --tiles 3").exit_code == 0
    expect saved("out/tiles.bin").size == 3 * 8
    expect checked_preview("title") == title and checked_preview("the.end") == credits
    expect saved_picture("out/tiles.png").width == 16 * 9 + 1
  })
}

test "pack refuses pictures that aren't screens" with scenarios {
  with_tool(() => {
    write_picture("odd.png", picture.paint(8, 12, (_, _) => black))
    write_file("text.png", "hello")
    write_file("clear.png", clear_png)
    expect run_command("pack odd.png -o out")
      == failure(2, "odd.png: it's 8x12, but both sides have to be multiples of 8")
    expect run_command("pack text.png -o out") == failure(2, "text.png: it isn't a PNG file")
    expect run_command("pack clear.png -o out")
      == failure(2, "clear.png: the pixel at 9,2 is transparent, which the machine can't show")
    expect read_file_bytes("out/tiles.bin") is none
  })
}

test "pack needs a picture, and a budget from 1 to 256" with scenarios {
  with_tool(() => {
    write_picture("a.png", strip_of([1]))
    for arguments in ["", "a.png --tiles 0", "a.png --tiles 257"] {
      expect run_command("pack {arguments} -o out").exit_code == 2
    }
  })
}

test "pack never overwrites an input, or one output with another" with scenarios {
  with_tool(() => {
    write_picture("tiles.png", strip_of([1]))
    expect run_command("pack tiles.png -o .")
      == failure(2, "tiles.png: an output would overwrite it")
    expect saved_picture("tiles.png") == strip_of([1]) and read_file_bytes("tiles.bin") is none
    expect run_command("pack tiles.png old/Tiles.png -o out") == failure(
      2,
      "old/Tiles.png: another picture has the same name, so their outputs would clash",
    )
  })
}

test "a mask protects the picture before it" with scenarios {
  with_tool(() => {
    [common, rare] = random_patterns(2) else panic("there are two")
    write_picture("a.png", strip_of([common, common]))
    write_picture("b.png", strip_of([rare, rare]))
    write_picture("mask.png", strip_of([0, 1]))
    expect run_command("pack a.png b.png --protect mask.png -t 1 -o out").exit_code == 0
    expect checked_preview("b") == strip_of([rare, rare])
    expect run_command("pack a.png --protect mask.png b.png -t 1 -o out").exit_code == 0
    expect checked_preview("a") == strip_of([common, common])
  })
}

test "a 16-bit mask protects a cell whose marks are all in the low byte" with scenarios {
  with_tool(() => {
    art = strip_of(random_patterns(2))
    write_picture("a.png", art)
    write_file("mask.png", low_mask_png)
    result = run_command("pack a.png -p mask.png -t 1 -o out")
    expect result.exit_code == 0 and result.stdout.contains(" 1 protected")
    expect checked_preview("a").cell_at(0, 0) == art.cell_at(0, 0)
  })
}

test "a job that can't keep its protected cells is refused, and writes nothing" with scenarios {
  with_tool(() => {
    write_picture("two.png", strip_of(random_patterns(2)))
    write_picture("ramp.png", picture.paint(16, 8, (x, _) => picture.gray(u8(x))))
    write_picture("mask.png", strip_of([1, 1]))
    expect run_command("pack two.png -p mask.png -t 1 -o out")
      == failure(1, "the protected cells need 2 tiles, but the budget is 1")
    expect run_command("pack two.png ramp.png -p mask.png -o out") == failure(
      1,
      "a protected cell can't have more than two colors: ramp.png at 0,0; ramp.png at 8,0",
    )
    expect read_file_bytes("out/tiles.bin") is none
  })
}

test "a mask has to follow a picture of its size, and is never overwritten" with scenarios {
  with_tool(() => {
    write_picture("a.png", strip_of([1]))
    write_picture("wide.png", strip_of([1, 1]))
    write_picture("a.preview.png", strip_of([1]))
    expect run_command("pack -p wide.png a.png -o out")
      == failure(2, "wide.png: a mask has to come after its picture")
    expect run_command("pack a.png -p wide.png -o out")
      == failure(2, "wide.png: a mask has to be the size of its picture, 8x8")
    expect run_command("pack a.png -p a.preview.png -o .")
      == failure(2, "a.preview.png: an output would overwrite it")
  })
}

test "pack reports the damage, and draws a map of it" with scenarios {
  with_tool(() => {
    line: tile.Tile = 0xFF << 32
    write_picture("a.png", strip_of([line, line ^ (1 << 10), 0]))
    write_picture("mask.png", strip_of([1, 0, 0]))
    report = "2 patterns in 1 tile\n"
      + "a: 1 of 3 cells changed, 1 protected; 1 pixel changed, 0 where a line breaks\n"
    expect run_command("pack a.png -p mask.png -t 1 -o out") == CommandResult { stdout: report }
    damage = saved_picture("out/a.damage.png")
    expect damage.at(13, 6) == picture.Color { red: 255, green: 255, blue: 0 }
    expect damage.pixels.count(color => color.red != color.blue) == 1
  })
}

test "a map that's left from an earlier job can't be drawn with the new tiles" with scenarios {
  with_tool(() => {
    write_picture("old.png", strip_of([1]))
    write_picture("new.png", strip_of([3]))
    expect run_command("pack old.png -o out").exit_code == 0
    expect run_command("pack new.png -o out").exit_code == 0
    expect run_command("draw out/tiles.bin out/old.map -o x.png")
      == failure(2, "out/old.map: the map was made for a different tile set")
  })
}

test "pack says when it can't write" with scenarios {
  with_tool(() => {
    write_picture("a.png", strip_of([1]))
    write_file("out", "a file, and not a folder")
    result = run_command("pack a.png -o out")
    expect result.exit_code == 3 and result.stdout == ""
  })
}

test "each picture gets its own outputs and its own line, in order" with scenarios {
  with_tool(() => {
    pictures = List.filled_by(11, i => strip_of(random_patterns(1 + i, seed: i)))
    for i, art in pictures { write_picture("p{i}.png", art) }
    result = run_command("pack {List.filled_by(11, i => "p{i}.png").join(" ")} -o out")
    lines = List.filled_by(11, i => {
      "p{i}: 0 of {1 + i} cells changed, 0 protected; 0 pixels changed, 0 where a line breaks\n"
    })

    expect result == CommandResult { stdout: "66 patterns in 66 tiles\n" + lines.join("") }
    for i, art in pictures { expect checked_preview("p{i}") == art }
  })
}

test "the summary counts cells and pixels in every row, and masks add up" with scenarios {
  with_tool(() => {
    shape: tile.Tile = 0x0018_3C7E_7E1C_0800
    (one_off, two_off) = (shape ^ tile.bit_for(27), shape ^ tile.bit_for(27) ^ tile.bit_for(36))
    patterns = [shape, one_off, 0, two_off, shape, one_off]
    write_picture("a.png", picture_of(patterns.map(pattern => Stamp { pattern }), 2))
    write_picture("first.png", picture.paint(16, 24, (x, y) => picture.gray(u8(Int(x + y == 0)))))
    write_picture(
      "fifth.png",
      picture.paint(16, 24, (x, y) => picture.gray(u8(Int(x == 7 and y == 23)))),
    )
    report = "3 patterns in 1 tile\n"
      + "a: 3 of 6 cells changed, 2 protected; 4 pixels changed, 0 where a line breaks\n"
    expect run_command("pack a.png -p first.png -p fifth.png -t 1 -o out")
      == CommandResult { stdout: report }
    expect saved("out/tiles.bin").size == 8
  })
}

test "no output replaces an input, whichever output it is" with scenarios {
  with_tool(() => {
    name = each("tiles.bin", "tiles.png", "b.map", "b.preview.png", "b.damage.png")
    for file in ["a.png", "b.png", name] { write_picture(file, strip_of([1])) }
    expect run_command("pack a.png -p {name} b.png -o .")
      == failure(2, "{name}: an output would overwrite it")
    expect saved_picture(name) == strip_of([1]) and read_file_bytes("a.map") is none
  })
}

test "on a failing disk, each output is old or new, and success means that all are new"
    with scenarios {
  with_tool(() => {
    write_picture("a.png", strip_of([1, 3, 7]))
    files = outputs.file_names(["a"])
    expect run_command("pack a.png -o new").exit_code == 0
    expect run_command("pack a.png -t 1 -o old").exit_code == 0
    expect run_command("pack a.png -t 1 -o out").exit_code == 0
    var result = CommandResult {}
    simulate(only: [:error], () => { result = run_command("pack a.png -o out") })
    for file in files {
      now = saved("out/{file}")
      expect now == saved("new/{file}") or (result.exit_code != 0 and now == saved("old/{file}"))
    }

    expect saved_picture("a.png") == strip_of([1, 3, 7])
  })
}

test "two jobs that write to one folder at once leave the files of one of them" with scenarios {
  set_time_limit(120s)
  with_tool(() => {
    write_picture("a.png", strip_of([1, 3, 7]))
    check_concurrent("pack a.png -o out", "pack a.png -t 1 -o out")
  })
}
