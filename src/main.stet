// The command line, and all reading and writing of files.

import cli
import cores
import file_changes
import io
import system
import ./album { Album, Binder, Cutting }
import ./formats
import ./machine { TileCount, max_tiles }
import ./outputs { Outputs }
import ./png
import ./source { Source }
import ./squeeze { LineWeight, Refusal, Settings }

const program = "tilesqueeze"

// Fits pictures into one small set of 8x8 tiles.
type Command =
  | pack(Pack)  // write one tile set, and each picture's map, preview and damage
  | draw(tiles: cli.File, map: cli.File, DrawOptions)  // draw a screen as the machine would

data Pack {
  inputs: Inputs,
  out: cli.File,                  // the folder to write to
  tiles: TileCount = max_tiles,   // the most tiles to use
  line_weight: LineWeight = 100,  // how hard to avoid breaking lines at tile edges, in percent
}

type Inputs = List<Input> where it.size > 0, "name at least one picture"

type Input =
  | picture(cli.File)  // a PNG file whose sides are multiples of 8
  | protect(cli.File)  // keep the cells that it marks in the picture before it

data DrawOptions {
  out: cli.File,  // the PNG file to write
}

Command is cli.Cli

Pack is cli.Cli {
  out as "-o --out FOLDER", tiles as "-t --tiles N", line_weight as "--line-weight N"
}

Input is cli.Cli { picture as "PICTURE", protect as "-p --protect MASK" }
DrawOptions is cli.Cli { out as "-o --out FILE" }

table Outcome | exit_code: u8 {
  refused     | 1
  bad_input   | 2
  not_written | 3
}

data Failure { outcome: Outcome, message: Text }

fn bad_file(file: cli.File, problem: Str) -> Failure {
  Failure { outcome: :bad_input, message: "{file.text()}: {problem}" }
}

fn file_failure(outcome: Outcome, error: io.Error) -> Failure {
  Failure { outcome, message: "{error.unquoted()}" }
}

fn read_file(file: cli.File) -> List<u8> {
  io.read(file.path()) catch e { fail file_failure(:bad_input, e) }
}

// Returns what tells a file from every other, whatever its name, or none if it's missing.
fn identity_of(path: Path) -> (Int, Int)? {
  found = io.stat(path) catch e { fail file_failure(:not_written, e) }
  found.map(stat => (stat.device, stat.inode))
}

fn refuse_to_overwrite(inputs: [cli.File], outputs: [Path]) {
  existing = outputs.filter_map(output => identity_of(output))
  if existing.is_empty() { return }
  var by_identity = Map<(Int, Int), Size>()
  for i, input in inputs {
    if identity_of(input.path()) is some(identity) { _ = by_identity.get_or_insert(identity, i) }
  }

  for identity in existing {
    if by_identity.get(identity) is some(i) {
      fail bad_file(inputs[i], "an output would overwrite it")
    }
  }
}

fn read_image(file: cli.File, narrowing: png.Narrowing) -> png.Image {
  png.decode(read_file(file), narrowing) catch png.Problem(problem) {
    fail bad_file(file, problem.message)
  }
}

fn Input.file(self) -> cli.File {
  match self {
    :picture(file) | :protect(file) => file
  }
}

// A picture and the masks that follow it.
data Request { picture: cli.File, masks: List<cli.File> }

// How it's written on the command line.
spec fn Request.inputs(self) -> [Input] {
  [Input.picture(@picture)] + @masks.map(mask => Input.protect(mask))
}

fn requests_of(inputs: [Input]) -> List<Request> {
  claim if succeeds { result.flat_map(request => request.inputs()) == inputs }

  var requests = List<Request>()
  for done, input in inputs {
    invariant requests.flat_map(request => request.inputs()) == inputs[..done]

    match input {
      :picture(file) => requests.push(Request { picture: file, masks: [] })
      :protect(file) => {
        edit latest =
          requests.last() else fail bad_file(file, "a mask has to come after its picture")
        latest.masks.push(file)
      }
    }
  }

  requests
}

// It's the picture that was named, and a cell is protected exactly if one of its masks marks it.
spec fn was_read(art: Source, named: cli.File, masks: [cli.File]) -> Bool {
  (any read_image(file, how) returned image {
    file == named and how is :high_byte and art.picture == image.picture
  })
    and (every mask in masks {
      any read_image(file, how) returned image {
        file == mask and how is :keep_nonzero and art.has_marks_of(image)
      }
    })
    and every cell, is_protected in art.is_protected {
      not is_protected or any read_image(file, _) returned image {
        masks.has(file) and source.marks_cell(image, cell)
      }
    }
}

fn read_source(request: Request) -> Source {
  claim if succeeds { was_read(result, request.picture, request.masks) }

  var art = Source.of(read_image(request.picture, :high_byte)) catch source.Problem(problem) {
    fail bad_file(request.picture, problem.message())
  }

  for done, mask in request.masks {
    invariant was_read(art, request.picture, request.masks[..done])

    art.protect(read_image(mask, :keep_nonzero)) catch source.Problem(problem) {
      fail bad_file(mask, problem.message())
    }
  }

  art
}

// Each core reads and cuts up a picture at a time, so few are ever in memory whole.
fn read_album(requests: [Request]) -> Album {
  claim if succeeds { result.sources.size == requests.size }
  claim if succeeds {
    every n, request in requests {
      any read_source(asked) returned art { asked == request and result.sources.get(n) == art }
    }
  }

  cores
    .fold(
      requests,
      :in_order,
      Binder.new(),
      request => Cutting.of(read_source(request)),
      (edit binder, take cutting) => binder.add(cutting),
    )
    .finish()
}

// Returns the name that each picture's outputs start with. Case doesn't tell two names apart,
// since it doesn't on some disks.
fn output_names(pictures: [cli.File]) -> List<Text> {
  var names = List<Text>(), taken = Set<Text>()
  for file in pictures {
    (whole, last) = file.text().cut_last('/')
    (name, _) = (last else whole).cut_last('.')
    if not taken.add(name.lower_ascii()) {
      fail bad_file(file, "another picture has the same name, so their outputs would clash")
    }

    names.push(name)
  }

  names
}

// Makes and saves `count` sets of outputs, and returns their reports.
fn save_outputs(folder: Path, count: Size, make: concurrent fn(Int) -> Outputs) -> List<Text> {
  io.make_folders(folder)

  // Runs take turns, or the folder could end up with one job's tiles and another's maps.
  _lock = io.lock("{folder}/")
  save_in_batches(folder, count, make) catch io.Error { reason: :too_many, .. } {
    List.filled_by(count, i => {
      made = make(i)
      for file in made.files { io.save("{folder}/{file.name}", file.contents) }
      made.report
    })
  }
}

// The files of a batch share their syncs. Each stays open until then, so the cores' batches have
// only about this many screens between them.
const screens_in_batches = 256

// Deals the outputs out to the batches in turn, since neighbors tend to be equally slow to make.
fn save_in_batches(path: Path, count: Size, make: concurrent fn(Int) -> Outputs) -> List<Text> {
  batches = min(count, count.ceil_div(screens_in_batches) * cores.count())
  reports = cores.map(List.filled_by(batches, first => first), first => {
    folder = io.Folder.open_to_edit(path)
    options = file_changes.SaveOptions { mode: 0o666 }
    file_changes.save_many((edit batch) => {
      List.filled_by((count - first).ceil_div(batches), turn => {
        made = make(first + turn * batches)
        for file in made.files {
          batch.stage(folder, file.name, options, add => add(file.contents))
        }

        made.report
      })
    })
  })

  List.filled_by(count, i => reports[i % batches][i / batches])
}

const max_cells_listed = 8

fn explain(refusal: Refusal, pictures: [cli.File], budget: TileCount) -> Text {
  match refusal {
    :too_many_patterns(needed) =>
      "the protected cells need {needed} tiles, but the budget is {budget}"
    :extra_colors(cells) => {
      listed = cells.first_items(max_cells_listed)
        .map(at => "{pictures[at.source].text()} at {at.x},{at.y}")
      more = if cells.size > listed.size { "; and {cells.size - listed.size} more" } else { "" }
      "a protected cell can't have more than two colors: {listed.join("; ")}{more}"
    }
  }
}

fn pack(options: Pack) {
  // The squeezer gets the pictures that were named, and the budget that was asked for.
  claim before squeeze.squeeze(cells, settings) {
    settings.budget == options.tiles and any requests_of(inputs) returned requests {
      inputs == options.inputs and read_album(requests) returned cells
    }
  }

  // What's written comes from the squeezer, so the set is within `--tiles`.
  claim before Outputs.of_tiles(squeezed) {
    squeeze.squeeze returned squeezed and squeezed.tiles.size <= options.tiles
  }

  claim before Outputs.of_screen(_, cells, squeezed, _) { squeeze.squeeze(cells) returned squeezed }

  // A refused job writes nothing.
  claim before save_outputs(_, _, _) {
    squeeze.squeeze returned _ and refuse_to_overwrite returned _
  }

  claim never uses files except [files.read, save_outputs]

  pictures = options.inputs.filter(input => input is :picture(_)).map(input => input.file())
  names = output_names(pictures)
  cells = read_album(requests_of(options.inputs))
  settings = Settings { budget: options.tiles, line_weight: options.line_weight }
  squeezed = squeeze.squeeze(cells, settings) catch refusal {
    fail Failure { outcome: :refused, message: explain(refusal, pictures, options.tiles) }
  }

  folder = options.out.path()
  paths: List<Path> = outputs.file_names(names).map(name => "{folder}/{name}")
  refuse_to_overwrite(options.inputs.map(input => input.file()), paths)
  {
    io.write_stdout(
      save_outputs(folder, 1 + names.size, i => {
        if i == 0 { return Outputs.of_tiles(squeezed) }
        Outputs.of_screen(names[i - 1], cells, squeezed, i - 1)
      }).join("")
    )
  } catch e {
    fail file_failure(:not_written, e)
  }
}

fn draw(tiles_file: cli.File, map_file: cli.File, out: Path) {
  tiles = formats.decode_tiles(read_file(tiles_file)) catch formats.Problem(problem) {
    fail bad_file(tiles_file, problem.message)
  }

  screen = formats.decode_map(read_file(map_file), tiles) catch formats.Problem(problem) {
    fail bad_file(map_file, problem.message)
  }

  refuse_to_overwrite([tiles_file, map_file], [out])
  io.save(out, png.encode(screen.draw(tiles))) catch e { fail file_failure(:not_written, e) }
}

claim before pack(options) {
  any cli.read<Command>(_, _, _, _, _) returned command { command == :pack(options) }
}

fn run(command: Command) {
  match command {
    :pack(options) => pack(options)
    :draw(tiles, map, options) => draw(tiles, map, options.out.path())
  }
}

fn main() -> u8 {
  command = cli.read<Command>(program) catch e { return cli.report(e) }
  run(command) catch failure {
    return io.report(
      failure.outcome.exit_code,
      "tilesqueeze: {system.unquoted_line(failure.message)}",
    )
  }

  0
}
