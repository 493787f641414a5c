// Turns pictures into one tile set, and a screen for each.

part proofs/squeeze

import parallel
import ./album { Album }
import ./board { Board }
import ./cell
import ./layout { Layout }
import ./machine { Screen, TileCount, TileSet, max_tiles }
import ./merge { Groups }
import ./rules { Scope }
import ./source
import ./tile { Tile, shape_of }

// How much a broken line matters, as a percentage of the usual amount.
pub type LineWeight = Int where 0 <= it <= 1000

pub data Settings { budget: TileCount = max_tiles, line_weight: LineWeight = 100 }

// The extra cost of a pixel where a line breaks. A lone wrong pixel costs about 0.3.
const usual_line_weight: F32 = 0.2

// `patterns` is how many tiles it would have taken to give every cell its own pattern.
pub data Squeezed { tiles: TileSet, screens: List<Screen>, patterns: Size }

// A cell of one of the sources, by its top left pixel.
pub data Location { source: Size, x: Int, y: Int }

// Why no tile set could keep the protected cells.
pub type Refusal = extra_colors(cells: List<Location>) | too_many_patterns(needed: Size)

pub fn squeeze(cells: Album, settings: Settings) -> Squeezed {
  // The set is never over the budget.
  claim if succeeds { result.tiles.size <= settings.budget }

  // The machine shows every pixel of a protected cell as it was painted.
  claim if succeeds {
    rules.shows_all(result.screens, result.tiles, cells.sources, :protected)
  }

  // It's only refused if no tile set within the budget could draw the protected cells.
  claim if fails {
    not rules.could_fit(cells.sources, :protected, settings.budget)
  }

  // Pictures that some tile set within the budget could draw come through unchanged.
  claim if rules.could_fit(cells.sources, :all, settings.budget) {
    succeeds and rules.shows_all(result.screens, result.tiles, cells.sources, :all)
  }

  proof fitting_serves_kinds(cells, :protected, settings.budget)
  proof fitting_serves_kinds(cells, :all, settings.budget)
  refuse_extra_colors(cells)
  line_weight = usual_line_weight * F32(settings.line_weight) / 100.0
  Merged { tiles, pinned, patterns } = merge_patterns(cells, settings.budget, line_weight)
  var layout = Layout.of(cells, tiles, line_weight)
  if patterns > settings.budget { layout.refine(cells, pinned) }
  state = layout.into_board()
  screens = parallel.map(cells.pages, page => state.screen(page))
  prove serves(state.tiles, cells, :protected)
  proof served_cells_are_shown(cells, state, screens, :protected)
  proof if could_serve(cells, :all, settings.budget) {
    served_cells_are_shown(cells, state, screens, :all)
  }

  Squeezed { tiles: state.tiles, screens, patterns }
}

data Merged { tiles: TileSet, pinned: Size, patterns: Size }

fn merge_patterns(cells: Album, budget: TileCount, line_weight: F32) -> Merged {
  proved require every kind in cells.kinds {
    not (kind.cell.is_protected and kind.cell.has_extra_colors)
  }

  claim if succeeds { result.pinned <= result.tiles.size <= budget }
  claim if succeeds { serves(result.tiles[..result.pinned], cells, :protected) }
  claim if fails { not could_serve(cells, :protected, budget) }
  claim if could_serve(cells, :all, budget) {
    succeeds and result.patterns <= budget and serves(result.tiles, cells, :all)
  }

  var groups = Groups.of(cells, line_weight)
  proof shapes_are_the_least_that_serve(groups.tiles[..groups.pinned], cells, :protected, budget)
  proof shapes_are_the_least_that_serve(groups.tiles, cells, :all, budget)
  if groups.pinned > budget { fail Refusal.too_many_patterns(groups.pinned) }
  patterns = groups.tiles.size
  groups.shrink(cells, budget)

  // Flat cells can use any tile, but there has to be one.
  tiles: TileSet = if groups.tiles.is_empty() { [0] } else { copy groups.tiles[..] }
  Merged { tiles, pinned: groups.pinned, patterns }
}

fn refuse_extra_colors(cells: Album) {
  claim fails == any kind in cells.kinds { kind.cell.is_protected and kind.cell.has_extra_colors }

  if not cells.kinds.any(kind => kind.cell.is_protected and kind.cell.has_extra_colors) { return }
  var impossible = List<Location>()
  for number, page in cells.pages {
    for index in page.start..page.end() {
      if cells.cell(index).is_protected and cells.cell(index).has_extra_colors {
        (x, y) = page.corner_of(index)
        impossible.push(Location { source: number, x, y })
      }
    }
  }

  fail Refusal.extra_colors(impossible)
}
