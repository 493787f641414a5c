// The command line, and all reading and writing of files.

import cli
import io
import system
import ./formats
import ./machine { TileCount, max_tiles }
import ./outputs
import ./png
import ./squeeze { Settings, Source }
import ./tile { side }

const program = "tilesqueeze"

// Fits pictures into one small set of 8x8 tiles.
type Command =
  | pack(Pack)  // write a tile set for the pictures, and a map and a preview of each
  | draw(tiles: cli.File, map: cli.File, DrawOptions)  // draw a screen as the machine would

data Pack {
  pictures: List<cli.File> where it.size > 0,
  out: cli.File,                 // the folder to write to
  tiles: TileCount = max_tiles,  // the most tiles to use
}

data DrawOptions {
  out: cli.File,  // the PNG file to write
}

Command is cli.Cli

Pack is cli.Cli {
  pictures as "PICTURE", out as "-o --out FOLDER", tiles as "-t --tiles N"
}

DrawOptions is cli.Cli { out as "-o --out FILE" }

table Outcome | exit_code: u8 {
  bad_input   | 2
  not_written | 3
}

data Failure { outcome: Outcome, message: Text }

fn bad_file(file: cli.File, problem: Str) -> Failure {
  Failure { outcome: :bad_input, message: "{file.text()}: {problem}" }
}

fn file_failure(outcome: Outcome, error: io.Error) -> Failure {
  Failure { outcome, message: "{error.unquoted()}" }
}

fn read_file(file: cli.File) -> List<u8> {
  io.read(file.path()) catch e { fail file_failure(:bad_input, e) }
}

fn refuse_to_overwrite(inputs: [cli.File], output: Path) {
  for input in inputs {
    is_same = io.is_same_file(output, input.path()) catch e { fail file_failure(:not_written, e) }
    if is_same { fail bad_file(input, "an output would overwrite it") }
  }
}

fn read_image(file: cli.File) -> png.Image {
  png.decode(read_file(file)) catch png.Problem(problem) { fail bad_file(file, problem.message) }
}

fn read_source(file: cli.File) -> Source {
  image = read_image(file)
  (width, height) = (image.picture.width, image.picture.height)
  if width % side != 0 or height % side != 0 {
    fail bad_file(file, "it's {width}x{height}, but both sides have to be multiples of {side}")
  }

  if image.opacity.find_where(level => level != 255) is some(at) {
    fail bad_file(
      file,
      "the pixel at {at % width},{at / width} is transparent, which the machine can't show",
    )
  }

  Source { picture: image.picture }
}

// Returns the name that each picture's outputs start with. Case doesn't tell two names apart,
// since it doesn't on some disks.
fn output_names(pictures: [cli.File]) -> List<Text> {
  var names = List<Text>(), taken = Set<Text>()
  for file in pictures {
    (whole, last) = file.text().cut_last('/')
    (name, _) = (last else whole).cut_last('.')
    if not taken.add(name.lower_ascii()) {
      fail bad_file(file, "another picture has the same name, so their outputs would clash")
    }

    names.push(name)
  }

  names
}

fn save_outputs(folder: Path, files: [outputs.File], inputs: [cli.File]) {
  for file in files { refuse_to_overwrite(inputs, "{folder}/{file.name}") }
  {
    io.make_folders(folder)
    for file in files { io.save("{folder}/{file.name}", file.contents) }
  } catch e {
    fail file_failure(:not_written, e)
  }
}

fn pack(options: Pack) {
  names = output_names(options.pictures)
  sources = options.pictures.map(file => read_source(file))
  squeezed = squeeze.squeeze(sources, Settings { budget: options.tiles })
  save_outputs(options.out.path(), outputs.files(names, squeezed), options.pictures)
}

fn draw(tiles_file: cli.File, map_file: cli.File, out: Path) {
  tiles = formats.decode_tiles(read_file(tiles_file)) catch formats.Problem(problem) {
    fail bad_file(tiles_file, problem.message)
  }

  screen = formats.decode_map(read_file(map_file), tiles) catch formats.Problem(problem) {
    fail bad_file(map_file, problem.message)
  }

  refuse_to_overwrite([tiles_file, map_file], out)
  io.save(out, png.encode(screen.draw(tiles))) catch e { fail file_failure(:not_written, e) }
}

fn run(command: Command) {
  match command {
    :pack(options) => pack(options)
    :draw(tiles, map, options) => draw(tiles, map, options.out.path())
  }
}

fn main() -> u8 {
  command = cli.read<Command>(program) catch e { return cli.report(e) }
  run(command) catch failure {
    return io.report(
      failure.outcome.exit_code,
      "tilesqueeze: {system.unquoted_line(failure.message)}",
    )
  }

  0
}
