// Chooses a tile, a pose and colors for each cell.

import ./cell { Cell }
import ./demand { Demand }
import ./machine { Placement, TileSet }
import ./search
import ./shade { Shade }
import ./tile { Pose }

pub fn place_all(cells: [Cell], tiles: TileSet) -> List<Placement> {
  demands =
    cells.map(target => Demand.of(target.shades(), Shade.of(target.paper), Shade.of(target.ink)))
  best = search.best_tiles(demands, tiles)
  positions = Map.of_pairs(List.filled_by(tiles.size, i => (tile.canonical(tiles[i]), u8(i))))
  List.filled_by(cells.size, i => {
    place_own_pattern(cells[i], tiles, positions)
      else cells[i].place(u8(best[i]), demands[i].best_pose(tiles[best[i]]))
  })
}

// Returns none if the set doesn't have the cell's pattern. `positions` is keyed by canonical tile.
fn place_own_pattern(target: Cell, tiles: TileSet, positions: Map<tile.Tile, u8>) -> Placement? {
  if target.is_flat() { return target.place(0, Pose {}) }
  position = try positions.get(tile.canonical(target.pattern))
  target.place(position, try tile.find_pose(tiles[position], target.pattern))
}
