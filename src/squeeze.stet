// Turns pictures into one tile set, and a screen for each.

import ./cell { Cell }
import ./layout { Layout }
import ./machine { Placement, Screen, TileCount, TileSet, max_tiles }
import ./merge { Groups }
import ./source { Source }

// How much a broken line matters, as a percentage of the usual amount.
pub type LineWeight = Int where 0 <= it <= 1000

pub data Settings { budget: TileCount = max_tiles, line_weight: LineWeight = 100 }

// The extra cost of a pixel where a line breaks. A lone wrong pixel costs about 0.3.
const usual_line_weight: F32 = 0.2

// `patterns` is how many tiles it would have taken to give every cell its own pattern.
pub data Squeezed { tiles: TileSet, screens: List<Screen>, patterns: Size }

// A cell of one of the sources, by its top left pixel.
pub data Location { source: Size, x: Int, y: Int }

// Why no tile set could keep the protected cells.
pub type Refusal = extra_colors(cells: List<Location>) | too_many_patterns(needed: Size)

pub fn squeeze(sources: [Source], settings: Settings) -> Squeezed {
  claim if succeeds { result.tiles.size <= settings.budget }
  claim if succeeds { keeps_protected_cells(sources, result) }

  cells = cut_all(sources)
  line_weight = usual_line_weight * F32(settings.line_weight) / 100.0
  var groups = Groups.of(cells, line_weight)
  if groups.pinned > settings.budget { fail Refusal.too_many_patterns(groups.pinned) }
  patterns = groups.tiles.size
  groups.shrink(settings.budget)

  // Flat cells can use any tile, but there has to be one.
  var layout =
    Layout.of(cells, if groups.tiles.is_empty() { [0] } else { groups.tiles }, line_weight)
  if patterns > settings.budget { layout.refine(cells, groups.pinned) }

  screens = split_into_screens(layout.placements, sources)
  squeezed = Squeezed { tiles: layout.tiles, screens, patterns }
  if not keeps_protected_cells(sources, squeezed) { panic("a protected cell was changed") }
  squeezed
}

fn cut_all(sources: [Source]) -> List<Cell> {
  var cells = List<Cell>(), impossible = List<Location>()
  for number, art in sources {
    for i, member in cell.cut(art) {
      if member.is_protected and member.has_extra_colors {
        (x, y) = art.corner_of(i)
        impossible.push(Location { source: number, x, y })
      }

      cells.push(member)
    }
  }

  if not impossible.is_empty() { fail Refusal.extra_colors(impossible) }
  cells
}

// This looks only at the artist's pixels and at what the machine draws.
fn keeps_protected_cells(sources: [Source], squeezed: Squeezed) -> Bool {
  for number, art in sources {
    if not art.is_protected.has(true) { continue }
    drawn = squeezed.screens[number].draw(squeezed.tiles)
    for pixel, color in art.picture.pixels {
      if drawn.pixels[pixel] != color and art.is_protected[art.cell_of(pixel)] { return false }
    }
  }

  true
}

fn split_into_screens(placements: [Placement], sources: [Source]) -> List<Screen> {
  var screens = List<Screen>(), start = 0
  for source in sources {
    end = start + source.columns() * source.rows()
    screens.push(Screen {
      columns: source.columns(),
      rows: source.rows(),
      cells: copy placements[start..end],
    })

    start = end
  }

  screens
}
