// The words in which the claims state the brief's promises. They only mention the artist's pictures
// and marks, and what the machine shows. None of this is built.

import ./machine { Screen, TileSet }
import ./source { Source }
import ./tile { Tile }

// The cells that a rule is about.
pub type Scope = protected | all

pub spec fn covers(scope: Scope, art: Source, cell: Int) -> Bool {
  scope is :all or art.is_protected.get(cell) == true
}

// The screen is the picture's size, and shows each pixel of these cells as it was painted.
pub spec fn shows(screen: Screen, tiles: [Tile], art: Source, scope: Scope) -> Bool {
  8 * screen.columns == art.picture.width
    and 8 * screen.rows == art.picture.height
    and every y in 0..art.picture.height {
      every x in 0..art.picture.width {
        if covers(scope, art, art.cell_of(x, y)) {
          screen.shows(tiles, x, y) == art.picture.pixel(x, y)
        }
      }
    }
}

pub spec fn shows_all(screens: [Screen], tiles: [Tile], sources: [Source], scope: Scope) -> Bool {
  screens.size == sources.size and every n, art in sources { shows(screens[n], tiles, art, scope) }
}

// There's a set of at most `budget` tiles from which the machine could draw each of these cells.
pub spec fn could_fit(sources: [Source], scope: Scope, budget: Int) -> Bool {
  any tiles: TileSet { tiles.size <= budget and could_draw(tiles, sources, scope) }
}

pub spec fn could_draw(tiles: [Tile], sources: [Source], scope: Scope) -> Bool {
  every art in sources {
    every cell in 0..art.is_protected.size {
      if covers(scope, art, cell) { machine.can_draw(tiles, art.pixels_of(cell)) }
    }
  }
}
