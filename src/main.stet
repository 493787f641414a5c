// The command line, and all reading and writing of files.

import cli
import io
import system
import ./formats
import ./machine { TileCount, max_tiles }
import ./outputs { Outputs }
import ./png
import ./source { Source }
import ./squeeze { LineWeight, Refusal, Settings }

const program = "tilesqueeze"

// Fits pictures into one small set of 8x8 tiles.
type Command =
  | pack(Pack)  // write one tile set, and each picture's map, preview and damage
  | draw(tiles: cli.File, map: cli.File, DrawOptions)  // draw a screen as the machine would

data Pack {
  inputs: Inputs,
  out: cli.File,                  // the folder to write to
  tiles: TileCount = max_tiles,   // the most tiles to use
  line_weight: LineWeight = 100,  // how hard to avoid breaking lines at tile edges, in percent
}

type Inputs = List<Input> where it.size > 0, "name at least one picture"

type Input =
  | picture(cli.File)  // a PNG file whose sides are multiples of 8
  | protect(cli.File)  // keep the cells that it marks in the picture before it

data DrawOptions {
  out: cli.File,  // the PNG file to write
}

Command is cli.Cli

Pack is cli.Cli {
  out as "-o --out FOLDER", tiles as "-t --tiles N", line_weight as "--line-weight N"
}

Input is cli.Cli { picture as "PICTURE", protect as "-p --protect MASK" }
DrawOptions is cli.Cli { out as "-o --out FILE" }

table Outcome | exit_code: u8 {
  refused     | 1
  bad_input   | 2
  not_written | 3
}

data Failure { outcome: Outcome, message: Text }

fn bad_file(file: cli.File, problem: Str) -> Failure {
  Failure { outcome: :bad_input, message: "{file.text()}: {problem}" }
}

fn file_failure(outcome: Outcome, error: io.Error) -> Failure {
  Failure { outcome, message: "{error.unquoted()}" }
}

fn read_file(file: cli.File) -> List<u8> {
  io.read(file.path()) catch e { fail file_failure(:bad_input, e) }
}

fn refuse_to_overwrite(inputs: [cli.File], output: Path) {
  for input in inputs {
    is_same = io.is_same_file(output, input.path()) catch e { fail file_failure(:not_written, e) }
    if is_same { fail bad_file(input, "an output would overwrite it") }
  }
}

fn read_image(file: cli.File) -> png.Image {
  png.decode(read_file(file)) catch png.Problem(problem) { fail bad_file(file, problem.message) }
}

fn Input.file(self) -> cli.File {
  match self {
    :picture(file) | :protect(file) => file
  }
}

fn read_sources(inputs: [Input]) -> List<Source> {
  var sources = List<Source>()
  for input in inputs {
    {
      match input {
        :picture(file) => sources.push(Source.of(read_image(file)))
        :protect(file) => {
          edit latest =
            sources.last() else fail bad_file(file, "a mask has to come after its picture")
          latest.protect(read_image(file))
        }
      }
    } catch source.Problem(problem) {
      fail bad_file(input.file(), problem.message())
    }
  }

  sources
}

// Returns the name that each picture's outputs start with. Case doesn't tell two names apart,
// since it doesn't on some disks.
fn output_names(pictures: [cli.File]) -> List<Text> {
  var names = List<Text>(), taken = Set<Text>()
  for file in pictures {
    (whole, last) = file.text().cut_last('/')
    (name, _) = (last else whole).cut_last('.')
    if not taken.add(name.lower_ascii()) {
      fail bad_file(file, "another picture has the same name, so their outputs would clash")
    }

    names.push(name)
  }

  names
}

fn save_outputs(folder: Path, files: [outputs.File], inputs: [cli.File]) {
  for file in files { refuse_to_overwrite(inputs, "{folder}/{file.name}") }
  {
    io.make_folders(folder)
    for file in files { io.save("{folder}/{file.name}", file.contents) }
  } catch e {
    fail file_failure(:not_written, e)
  }
}

const max_cells_listed = 8

fn explain(refusal: Refusal, pictures: [cli.File], budget: TileCount) -> Text {
  match refusal {
    :too_many_patterns(needed) =>
      "the protected cells need {needed} tiles, but the budget is {budget}"
    :extra_colors(cells) => {
      listed = cells.first_items(max_cells_listed)
        .map(at => "{pictures[at.source].text()} at {at.x},{at.y}")
      more = if cells.size > listed.size { "; and {cells.size - listed.size} more" } else { "" }
      "a protected cell can't have more than two colors: {listed.join("; ")}{more}"
    }
  }
}

fn pack(options: Pack) {
  pictures = options.inputs.filter(input => input is :picture(_)).map(input => input.file())
  names = output_names(pictures)
  sources = read_sources(options.inputs)
  settings = Settings { budget: options.tiles, line_weight: options.line_weight }
  squeezed = squeeze.squeeze(sources, settings) catch refusal {
    fail Failure { outcome: :refused, message: explain(refusal, pictures, options.tiles) }
  }

  inputs = options.inputs.map(input => input.file())
  made = Outputs.of(names, sources, squeezed)
  save_outputs(options.out.path(), made.files, inputs)
  io.write_stdout(made.report) catch e { fail file_failure(:not_written, e) }
}

fn draw(tiles_file: cli.File, map_file: cli.File, out: Path) {
  tiles = formats.decode_tiles(read_file(tiles_file)) catch formats.Problem(problem) {
    fail bad_file(tiles_file, problem.message)
  }

  screen = formats.decode_map(read_file(map_file), tiles) catch formats.Problem(problem) {
    fail bad_file(map_file, problem.message)
  }

  refuse_to_overwrite([tiles_file, map_file], out)
  io.save(out, png.encode(screen.draw(tiles))) catch e { fail file_failure(:not_written, e) }
}

fn run(command: Command) {
  match command {
    :pack(options) => pack(options)
    :draw(tiles, map, options) => draw(tiles, map, options.out.path())
  }
}

fn main() -> u8 {
  command = cli.read<Command>(program) catch e { return cli.report(e) }
  run(command) catch failure {
    return io.report(
      failure.outcome.exit_code,
      "tilesqueeze: {system.unquoted_line(failure.message)}",
    )
  }

  0
}
