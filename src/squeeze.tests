import random
import ./picture { Color, Picture, gray }
import ./plain/cell as plain_cell
import ./plain/layout as plain_layout
import ./plain/merge as plain_merge
import ./source { Source }
import ./samples {
  Stamp, album_of, picture_of, random_patterns, sketchy_source, source_of, strip_of,
}
import ./tile

fn Squeezed.previews(self) -> List<Picture> { @screens.map(screen => screen.draw(@tiles)) }

fn unprotected(pictures: [Picture]) -> Album { album_of(pictures.map(art => source_of(art))) }

// A cell that uses one of a few tiles, in any pose and any colors.
data Use { choice: u8, pose: tile.Pose, paper: Color, ink: Color }

fn Use.stamp(self, tiles: [tile.Tile]) -> Stamp {
  Stamp { pattern: @pose.apply(tiles[@choice % tiles.size]), paper: @paper, ink: @ink }
}

test "pictures that fit come through unchanged" (
  all: [tile.Tile; 4],
  count: u8,
  screens: List<[Use; 6]>,
) {
  tiles = all[..1 + count % 4]
  pictures = screens.map(six => picture_of(six.map(use => use.stamp(tiles)), 3))
  expect squeeze(unprotected(pictures), Settings { budget: tiles.size }).previews() == pictures
}

test "256 patterns in every pose fit, along with flat cells" {
  patterns = random_patterns(256).flat_map(pattern => tile.poses.map(pose => pose.apply(pattern)))
  pictures = [strip_of(patterns), strip_of([0, u64.max_value()])]
  squeezed = squeeze(unprotected(pictures), Settings {})
  expect squeezed.tiles.size == 256 and squeezed.patterns == 256
  expect squeezed.previews() == pictures
}

test "a picture of flat cells gets one blank tile" {
  flat = picture.paint(16, 8, (x, _) => gray(u8(x / 8)))
  squeezed = squeeze(unprotected([flat]), Settings { budget: 1 })
  expect squeezed.tiles == [0] and squeezed.previews() == [flat]
}

test "one pattern too many changes only the two cells that then share a tile" {
  art = strip_of(random_patterns(257))
  squeezed = squeeze(unprotected([art]), Settings {})
  expect squeezed.tiles.size == 256 and squeezed.patterns == 257
  drawn = squeezed.previews()[0]
  var changed = 0
  for left in 0..art.width by 8 {
    changed += Int(art.cell_at(left, 0) != drawn.cell_at(left, 0))
  }

  expect changed == 2
}

// A cell that's near to one of a few tiles, and may have a pixel of a third color.
data Sketch { use: Use, flaw: tile.Spot?, stray: Color?, is_protected: Bool }

fn sketch(sketches: [Sketch], tiles: [tile.Tile]) -> Source {
  var art = picture_of(sketches.map(one => one.use.stamp(tiles)), 2)
  for i, one in sketches {
    corner = i / 2 * 128 + i % 2 * 8
    if one.flaw is some(spot) { art.pixels[corner + spot / 8 * 16 + spot % 8] = one.use.ink }
    if one.stray is some(color) and one.use.choice % 4 == 3 { art.pixels[corner] = color }
  }

  Source { picture: art, is_protected: sketches.map(one => one.is_protected) }
}

fn pixels_of(art: Picture, index: Int) -> List<Color> {
  List.filled_by(64, spot => art.at(index % 2 * 8 + spot % 8, index / 2 * 8 + spot / 8))
}

// Whether one cell is another, flipped and recolored. This knows nothing of tiles.
fn has_same_shape(a: [Color], b: [Color]) -> Bool {
  [(0, 0), (7, 0), (0, 7), (7, 7)].any(((x, y)) => {
    flipped = List.filled_by(64, i => b[(i / 8 - y).abs() * 8 + (i % 8 - x).abs()])
    a.map(color => color == a[0]) == flipped.map(color => color == flipped[0])
  })
}

test "protected cells are exact, and a job is only refused if they can't be" (
  tiles: [tile.Tile; 6],
  screens: [[Sketch; 4]; 3],
  count: u8,
) {
  sources = screens.map(four => sketch(four, tiles))
  budget = 1 + count % 8
  var shapes = List<List<Color>>(), has_extra_colors = false
  for art in sources {
    for i, is_protected in art.is_protected {
      pixels = pixels_of(art.picture, i)
      if not is_protected or Set.of(pixels).size == 1 { continue }
      if Set.of(pixels).size > 2 { has_extra_colors = true }
      if not shapes.any(shape => has_same_shape(shape, pixels)) { shapes.push(pixels) }
    }
  }

  if has_extra_colors {
    expect squeeze(album_of(sources), Settings { budget }) fails :extra_colors(_)
  } else if shapes.size > budget {
    expect squeeze(album_of(sources), Settings { budget }) fails :too_many_patterns(_)
  } else {
    squeezed = squeeze(album_of(sources), Settings { budget })
    expect squeezed.tiles.size <= budget
    for number, preview in squeezed.previews() {
      for i, is_protected in sources[number].is_protected {
        if is_protected {
          expect pixels_of(preview, i) == pixels_of(sources[number].picture, i)
        }
      }
    }
  }
}

test "protected cells may use the whole budget, but no more" {
  art = strip_of(random_patterns(300))
  squeezed = squeeze(album_of([source_of(art, List.filled_by(256, i => 44 + i))]), Settings {})
  expect squeezed.previews()[0].pixels.last_items(256 * 8) == art.pixels.last_items(256 * 8)
  expect squeeze(
    album_of([source_of(art, List.filled_by(257, i => i))]),
    Settings {},
  ) fails :too_many_patterns(257)
}

test "the middles of the demo's pictures get the plain version's tiles and placements" {
  set_time_limit(120s)
  sources = samples.demo_pictures().map(art => {
    source_of(picture.paint(96, 64, (x, y) => art.at(112 + x, 64 + y)))
  })

  cells = sources.flat_map(art => plain_cell.cut(art))
  budget = 24
  var groups = plain_merge.Groups.of(cells, usual_line_weight)
  patterns = groups.tiles.size
  groups.shrink(budget)
  var layout = plain_layout.Layout.of(cells, groups.tiles, usual_line_weight)
  layout.refine(cells, pinned: 0)

  squeezed = squeeze(album_of(sources), Settings { budget })
  expect squeezed.patterns == patterns and patterns > 4 * budget
  expect squeezed.tiles == layout.tiles
  expect squeezed.screens.flat_map(screen => screen.cells) == layout.placements
}

// Frames of several shapes that repeat each other's cells, so that kinds and slots are shared.
fn any_job(colors: [Color; 4], seed: Int) -> List<Source> {
  var rng = random.new(seed)
  first = sketchy_source(colors, seed).picture
  scenes = [first, first, sketchy_source(colors, seed + 1).picture]
  scenes.map(scene => {
    (columns, rows) = (2 + rng.below(3), 1 + rng.below(3))
    (left, top) = (8 * rng.below(5 - columns), 8 * rng.below(4 - rows))
    art = picture.paint(8 * columns, 8 * rows, (x, y) => scene.at(left + x, top + y))
    is_protected =
      plain_cell.cut(source_of(art)).map(one => not one.has_extra_colors and rng.below(12) == 0)
    Source { picture: art, is_protected }
  })
}

// Returns the plain version's tiles and placements, or none if it refuses the job.
fn plain_squeeze(sources: [Source], budget: TileCount, line_weight: F32) -> plain_layout.Layout? {
  cells = sources.flat_map(art => plain_cell.cut(art))
  var groups = plain_merge.Groups.of(cells, line_weight)
  if groups.pinned > budget { return none }
  patterns = groups.tiles.size
  groups.shrink(budget)
  var layout =
    plain_layout.Layout.of(cells, if patterns == 0 { [0] } else { groups.tiles }, line_weight)
  if patterns > budget { layout.refine(cells, groups.pinned) }
  layout
}

fn compare_with_plain(colors: [Color; 4], seed: Int, line_weight: LineWeight) {
  (sources, budget) = (any_job(colors, seed), 1 + seed % 5)
  settings = Settings { budget, line_weight }
  plain = plain_squeeze(sources, budget, 0.2 * F32(line_weight) / 100.0) else {
    expect squeeze(album_of(sources), settings) fails :too_many_patterns(_)
    return
  }

  squeezed = squeeze(album_of(sources), settings)
  expect squeezed.tiles == plain.tiles
  expect squeezed.screens.flat_map(screen => screen.cells) == plain.placements
}

test "a whole job, with masks and any settings, gets the plain version's tiles and placements" (
  colors: [Color; 4],
  seed: u16,
  line_weight: LineWeight,
) {
  set_time_limit(120s)
  compare_with_plain(colors, seed, line_weight)
}

test "a tie that depends on the order of a tile's sums goes as it does in the plain version" {
  dark_red = Color { red: 50, green: 0, blue: 0 }
  colors = [
    dark_red,
    Color { ..dark_red, blue: 36 },
    Color { ..picture.black, blue: 1 },
    picture.black,
  ]
  compare_with_plain(colors, 62, 0)
}

test "a refusal says where each protected cell with extra colors is" {
  ramps = picture.paint(24, 16, (x, _) => gray(u8(x)))
  sources = [source_of(strip_of([1]), [0]), source_of(ramps, [2, 4])]
  places = [Location { source: 1, x: 16, y: 0 }, Location { source: 1, x: 8, y: 8 }]
  refusal = {
    _ = squeeze(album_of(sources), Settings {})
    panic("it wasn't refused")
  } catch e {
    e
  }

  expect refusal == :extra_colors(places.list())
}
