// Turns pictures into one tile set, and a screen for each.

import ./cell
import ./layout
import ./machine { Placement, Screen, TileCount, TileSet, max_tiles }
import ./merge { Groups }
import ./picture { Picture }
import ./tile { side }

// One of the artist's pictures.
pub data Source { picture: Picture } where picture.width % side == 0 and picture.height % side == 0

pub fn Source.columns(self) -> Int { @picture.width / side }

pub fn Source.rows(self) -> Int { @picture.height / side }

pub data Settings { budget: TileCount = max_tiles }

// `patterns` is how many tiles it would have taken to give every cell its own pattern.
pub data Squeezed { tiles: TileSet, screens: List<Screen>, patterns: Size }

pub fn squeeze(sources: [Source], settings: Settings) -> Squeezed {
  claim result.tiles.size <= settings.budget

  cells = sources.flat_map(source => cell.cut(source.picture))
  var groups = Groups.of(cells)
  patterns = groups.tiles.size
  groups.shrink(settings.budget)

  // Flat cells can use any tile, but there has to be one.
  tiles: TileSet = if groups.tiles.is_empty() { [0] } else { groups.tiles }
  Squeezed { tiles, screens: split_into_screens(layout.place_all(cells, tiles), sources), patterns }
}

fn split_into_screens(placements: [Placement], sources: [Source]) -> List<Screen> {
  var screens = List<Screen>(), start = 0
  for source in sources {
    end = start + source.columns() * source.rows()
    screens.push(Screen {
      columns: source.columns(),
      rows: source.rows(),
      cells: copy placements[start..end],
    })

    start = end
  }

  screens
}
