// Turns pictures into one tile set, and a screen for each.

import ./cell { Cell }
import ./machine { Placement, Screen, TileCount, TileSet, max_tiles }
import ./picture { Picture }
import ./tile { Pose, Tile, canonical, side }

// One of the artist's pictures.
pub data Source { picture: Picture } where picture.width % side == 0 and picture.height % side == 0

pub fn Source.columns(self) -> Int { @picture.width / side }

pub fn Source.rows(self) -> Int { @picture.height / side }

pub data Settings { budget: TileCount = max_tiles }

// `patterns` is how many tiles it would have taken to give every cell its own pattern.
pub data Squeezed { tiles: TileSet, screens: List<Screen>, patterns: Size }

pub type Refusal = too_many_patterns(Size)

pub fn squeeze(sources: [Source], settings: Settings) -> Squeezed {
  claim if succeeds { result.tiles.size <= settings.budget }

  cells = sources.flat_map(source => cell.cut(source.picture))
  patterns = distinct_patterns(cells)
  if patterns.size > settings.budget { fail Refusal.too_many_patterns(patterns.size) }

  // Flat cells can use any tile, but there has to be one.
  tiles: TileSet = if patterns.is_empty() { [0] } else { patterns }
  placements = cells.map(each_cell => place_own_pattern(each_cell, tiles))
  Squeezed { tiles, screens: split_into_screens(placements, sources), patterns: patterns.size }
}

fn distinct_patterns(cells: [Cell]) -> List<Tile> {
  var patterns = Set<Tile>()
  for each_cell in cells {
    if not each_cell.is_flat() { patterns.add(canonical(each_cell.pattern)) }
  }

  patterns.keys()
}

fn place_own_pattern(target: Cell, tiles: TileSet) -> Placement {
  if target.is_flat() { return target.place(0, Pose {}) }
  index = tiles.find(canonical(target.pattern)) else panic("every pattern has a tile")
  pose = tile.find_pose(tiles[index], target.pattern) else panic("a canonical tile has a pose")
  target.place(u8(index), pose)
}

fn split_into_screens(placements: [Placement], sources: [Source]) -> List<Screen> {
  var screens = List<Screen>(), start = 0
  for source in sources {
    end = start + source.columns() * source.rows()
    screens.push(Screen {
      columns: source.columns(),
      rows: source.rows(),
      cells: copy placements[start..end],
    })

    start = end
  }

  screens
}
