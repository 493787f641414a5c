// Turns pictures into one tile set, and a screen for each.

import parallel
import ./album { Album }
import ./layout { Layout }
import ./machine { Screen, TileCount, TileSet, max_tiles }
import ./merge { Groups }

// How much a broken line matters, as a percentage of the usual amount.
pub type LineWeight = Int where 0 <= it <= 1000

pub data Settings { budget: TileCount = max_tiles, line_weight: LineWeight = 100 }

// The extra cost of a pixel where a line breaks. A lone wrong pixel costs about 0.3.
const usual_line_weight: F32 = 0.2

// `patterns` is how many tiles it would have taken to give every cell its own pattern.
pub data Squeezed { tiles: TileSet, screens: List<Screen>, patterns: Size }

// A cell of one of the sources, by its top left pixel.
pub data Location { source: Size, x: Int, y: Int }

// Why no tile set could keep the protected cells.
pub type Refusal = extra_colors(cells: List<Location>) | too_many_patterns(needed: Size)

pub fn squeeze(cells: Album, settings: Settings) -> Squeezed {
  claim if succeeds { result.tiles.size <= settings.budget }
  claim if succeeds { keeps_protected_cells(cells, result) }

  refuse_extra_colors(cells)
  line_weight = usual_line_weight * F32(settings.line_weight) / 100.0
  Merged { tiles, pinned, patterns } = merge_patterns(cells, settings.budget, line_weight)
  var layout = Layout.of(cells, tiles, line_weight)
  if patterns > settings.budget { layout.refine(cells, pinned) }
  board = layout.into_board()
  screens = parallel.map(cells.pages, page => board.screen(page))
  squeezed = Squeezed { tiles: board.tiles, screens, patterns }
  if not keeps_protected_cells(cells, squeezed) { panic("a protected cell was changed") }
  squeezed
}

data Merged { tiles: TileSet, pinned: Size, patterns: Size }

fn merge_patterns(cells: Album, budget: TileCount, line_weight: F32) -> Merged {
  claim if succeeds { result.tiles.size <= budget }

  var groups = Groups.of(cells, line_weight)
  if groups.pinned > budget { fail Refusal.too_many_patterns(groups.pinned) }
  patterns = groups.tiles.size
  groups.shrink(cells, budget)

  // Flat cells can use any tile, but there has to be one.
  tiles: TileSet = if groups.tiles.is_empty() { [0] } else { copy groups.tiles[..] }
  Merged { tiles, pinned: groups.pinned, patterns }
}

fn refuse_extra_colors(cells: Album) {
  if not cells.kinds.any(kind => kind.cell.is_protected and kind.cell.has_extra_colors) { return }
  var impossible = List<Location>()
  for number, page in cells.pages {
    for index in page.start..page.end() {
      if cells.cell(index).is_protected and cells.cell(index).has_extra_colors {
        (x, y) = page.corner_of(index)
        impossible.push(Location { source: number, x, y })
      }
    }
  }

  fail Refusal.extra_colors(impossible)
}

// This looks only at the artist's pixels and at what the machine draws.
fn keeps_protected_cells(cells: Album, squeezed: Squeezed) -> Bool {
  for number, page in cells.pages {
    for i, kind in cells.kind_of[page.start..page.end()] {
      if cells.kinds[kind].cell.is_protected
          and squeezed.screens[number].cells[i].pixels(squeezed.tiles) != cells.pixels_of(kind) {
        return false
      }
    }
  }

  true
}
