// The command line, and all reading and writing of files.

import cli
import io
import system
import ./formats
import ./png

const program = "tilesqueeze"

// Fits pictures into one small set of 8x8 tiles.
type Command =
  | draw(tiles: cli.File, map: cli.File, DrawOptions)  // draw a screen as the machine would

data DrawOptions {
  out: cli.File,  // the PNG file to write
}

Command is cli.Cli
DrawOptions is cli.Cli { out as "-o --out FILE" }

table Outcome | exit_code: u8 {
  bad_input   | 2
  not_written | 3
}

data Failure { outcome: Outcome, message: Text }

fn bad_file(file: cli.File, problem: Str) -> Failure {
  Failure { outcome: :bad_input, message: "{file.text()}: {problem}" }
}

fn file_failure(outcome: Outcome, error: io.Error) -> Failure {
  Failure { outcome, message: "{error.unquoted()}" }
}

fn read_file(file: cli.File) -> List<u8> {
  io.read(file.path()) catch e { fail file_failure(:bad_input, e) }
}

fn refuse_to_overwrite(inputs: [cli.File], output: Path) {
  for input in inputs {
    is_same = io.is_same_file(output, input.path()) catch e { fail file_failure(:not_written, e) }
    if is_same { fail bad_file(input, "an output would overwrite it") }
  }
}

fn draw(tiles_file: cli.File, map_file: cli.File, out: Path) {
  tiles = formats.decode_tiles(read_file(tiles_file)) catch formats.Problem(problem) {
    fail bad_file(tiles_file, problem.message)
  }

  screen = formats.decode_map(read_file(map_file), tiles) catch formats.Problem(problem) {
    fail bad_file(map_file, problem.message)
  }

  refuse_to_overwrite([tiles_file, map_file], out)
  io.save(out, png.encode(screen.draw(tiles))) catch e { fail file_failure(:not_written, e) }
}

fn run(command: Command) {
  match command {
    :draw(tiles, map, options) => draw(tiles, map, options.out.path())
  }
}

fn main() -> u8 {
  command = cli.read<Command>(program) catch e { return cli.report(e) }
  run(command) catch failure {
    return io.report(
      failure.outcome.exit_code,
      "tilesqueeze: {system.unquoted_line(failure.message)}",
    )
  }

  0
}
