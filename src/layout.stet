// Chooses a tile, a pose and colors for each cell, and then fits the tiles and cells to each other.

import arrays
import parallel
import ./cell { Cell }
import ./demand { Demand }
import ./machine { Placement, TileSet }
import ./picture { Color }
import ./search
import ./shade { Shade }
import ./tile { Pose, Tile, canonical }

// `placements` has an item for each cell.
pub data Layout { tiles: TileSet, placements: List<Placement> }

// Gives each cell its own pattern if the set has it, and otherwise a placeholder for `refine`.
pub fn Layout.of(cells: [Cell], take tiles: TileSet) -> Layout {
  positions = positions_of(tiles)
  placements = parallel.map(
    cells,
    target => place_own_pattern(target, tiles, positions) else target.place_flat(),
  )
  Layout { tiles, placements }
}

const refining_rounds = 6

// Takes turns at moving cells to better tiles and at fitting tiles to their cells. The first
// `pinned` tiles are left alone.
pub fn Layout.refine(edit self, cells: [Cell], pinned: Size) {
  for round in 0..refining_rounds {
    if round > 0 { @improve_tiles(cells, pinned) }
    @improve_placements(cells)
  }
}

fn positions_of(tiles: TileSet) -> Map<Tile, u8> {
  Map.of_pairs(List.filled_by(tiles.size, i => (canonical(tiles[i]), u8(i))))
}

fn place_own_pattern(target: Cell, tiles: TileSet, positions: Map<Tile, u8>) -> Placement? {
  if target.is_flat() { return target.place_flat() }
  position = try positions.get(canonical(target.pattern))
  target.place(position, try tile.find_pose(tiles[position], target.pattern))
}

fn Layout.improve_placements(edit self, cells: [Cell]) {
  // A cell that can be exact always is, which is what keeps the protected ones.
  positions = positions_of(@tiles)
  var inexact = List<Size>()
  for i, target in cells {
    if not target.has_extra_colors and place_own_pattern(target, @tiles, positions) is some(exact) {
      @placements[i] = exact
    } else {
      inexact.push(i)
    }
  }

  demands = parallel.map(inexact, i => @demand_of(cells, i, cells[i].paper, cells[i].ink))
  best = search.best_tiles(demands, @tiles)
  chosen = parallel.filled_by(inexact.size, k => {
    found = cells[inexact[k]].place(u8(best[k]), demands[k].best_pose(@tiles[best[k]]))
    @best_placement(cells, inexact[k], found)
  })

  for k, i in inexact { @placements[i] = chosen[k] }
}

// Chooses between a cell's present placement and one that the search found, each as it is or in
// colors that suit its tile. That may make the cell flat.
fn Layout.best_placement(self, cells: [Cell], index: Size, found: Placement) -> Placement {
  present = @placements[index]
  target = cells[index]
  options = [found, target.recolor(found, @tiles), present, target.recolor(present, @tiles)]
  var best = found, least = F32.infinity()
  for i, option in options {
    if options[..i].has(option) { continue }
    cost = @cost_of(cells, index, option)
    if cost < least { (best, least) = (option, cost) }
  }

  best
}

fn Layout.cost_of(self, cells: [Cell], index: Size, option: Placement) -> F32 {
  pattern = option.pattern(@tiles)
  (paper, ink) = (Shade.of(option.paper), Shade.of(option.ink))
  errors: [Shade; 64] = arrays.filled_by(spot => {
    (if tile.has_ink(pattern, spot) { ink } else { paper }).minus(
      Shade.of(cells[index].pixels[spot])
    )
  })

  demand.cost_of_errors(errors)
}

fn Layout.demand_of(self, cells: [Cell], index: Size, paper: Color, ink: Color) -> Demand {
  Demand.of(cells[index].shades(), Shade.of(paper), Shade.of(ink))
}

// The sums are split the same way on any number of cores, so that they round the same way.
const summing_parts = 16

fn Layout.improve_tiles(edit self, cells: [Cell], pinned: Size) {
  totals = parallel.fold(
    cells.size,
    summing_parts,
    List.filled(@tiles.size, Demand {}),
    (edit sums, i) => {
      placed = @placements[i]
      if not placed.is_flat() {
        sums[placed.tile].add(@demand_of(cells, i, placed.paper, placed.ink), Pose {
          flip: placed.flip,
        })
      }
    },
    (edit sums, take part) => {
      for position, sum in part { sums[position].add(sum, Pose {}) }
    },
  )

  for position in pinned..@tiles.size {
    @tiles[position] = totals[position].improve(@tiles[position])
  }
}
