// Chooses a tile, a pose and colors for each cell, and then fits the tiles and cells to each other.

import parallel
import ./cell { Cell }
import ./chooser { Chooser }
import ./demand { Demand }
import ./lines { Crossing }
import ./machine { Placement, TileSet }
import ./search { Catalog, Query }
import ./shade { Shade }
import ./tile { Pose, Tile, canonical }

// `placements` has an item for each cell.
pub data Layout { tiles: TileSet, placements: List<Placement>, line_weight: F32 }

// Gives each cell its own pattern if the set has it, and otherwise a placeholder for `refine`.
pub fn Layout.of(cells: [Cell], take tiles: TileSet, line_weight: F32) -> Layout {
  positions = positions_of(tiles)
  placements = parallel.map(
    cells,
    target => place_own_pattern(target, tiles, positions) else target.place_flat(),
  )
  Layout { tiles, placements, line_weight }
}

const refining_rounds = 5

// Takes turns at moving cells to better tiles and at fitting tiles to their cells. The first
// `pinned` tiles are left alone.
pub fn Layout.refine(edit self, cells: [Cell], pinned: Size) {
  // The placeholders say nothing about where lines will end up, so the first turn ignores them.
  @improve_placements(cells, @settle_exact_cells(cells), :as_painted)
  for _ in 0..refining_rounds {
    @improve_tiles(cells, pinned)
    inexact = @settle_exact_cells(cells)

    // If two neighbors moved at once, each could go to meet the line that the other has just left.
    for is_odd in [false, true] {
      @improve_placements(cells, inexact.filter(i => cells[i].is_odd == is_odd), :as_placed)
    }
  }
}

// Where a cell takes its neighbors' lines to be.
type Neighbors = as_painted | as_placed

fn Layout.neighbor_error(
  self,
  cells: [Cell],
  index: Size,
  crossing: Crossing,
  neighbors: Neighbors,
) -> Shade {
  other = index + crossing.cells_away(cells[index].columns)
  match neighbors {
    :as_painted => Shade {}
    :as_placed => cells[other].error_at(@placements[other], @tiles, crossing.across)
  }
}

fn positions_of(tiles: TileSet) -> Map<Tile, u8> {
  Map.of_pairs(List.filled_by(tiles.size, i => (canonical(tiles[i]), u8(i))))
}

fn place_own_pattern(target: Cell, tiles: TileSet, positions: Map<Tile, u8>) -> Placement? {
  if target.is_flat() { return target.place_flat() }
  position = try positions.get(canonical(target.pattern))
  target.place(position, try tile.find_pose(tiles[position], target.pattern))
}

// A cell that can be exact always is, which is what keeps the protected ones. Returns the others.
fn Layout.settle_exact_cells(edit self, cells: [Cell]) -> List<Size> {
  positions = positions_of(@tiles)
  var inexact = List<Size>()
  for i, target in cells {
    if not target.has_extra_colors and place_own_pattern(target, @tiles, positions) is some(exact) {
      @placements[i] = exact
    } else {
      inexact.push(i)
    }
  }

  inexact
}

const movers_per_task = 256

fn Layout.improve_placements(edit self, cells: [Cell], movers: [Size], neighbors: Neighbors) {
  catalog = Catalog.of(@tiles, List.filled_by(@tiles.size, position => position))
  chosen = parallel
    .map(movers.chunks(movers_per_task).list(), part => {
      var chooser = Chooser.new(), errors = List<Shade>(), placements = List<Placement>()
      for i in part {
        target = cells[i]
        errors.clear()
        target.crossings.each(
          (_, crossing) => errors.push(@neighbor_error(cells, i, crossing, neighbors))
        )
        wanted = target.demand(target.paper, target.ink, @line_weight, number => errors[number])
        best = catalog.best(Query.of(wanted)).position
        found = target.place(u8(best), wanted.best_pose(@tiles[best]))
        chooser.add(target, target.pixels, errors, found, @placements[i])
        if chooser.is_full() { chooser.choose(@tiles, @line_weight, edit placements) }
      }

      chooser.choose(@tiles, @line_weight, edit placements)
      placements
    })
    .flatten()

  for k, i in movers { @placements[i] = chosen[k] }
}

// The sums are split the same way on any number of cores, so that they round the same way.
const summing_parts = 16

// Every tile changes at once, so each aims at the lines as they were painted.
fn Layout.improve_tiles(edit self, cells: [Cell], pinned: Size) {
  totals = parallel.fold(
    cells.size,
    summing_parts,
    List.filled(@tiles.size, Demand {}),
    (edit sums, i) => {
      placed = @placements[i]
      if not placed.is_flat() {
        wanted = cells[i].demand(placed.paper, placed.ink, @line_weight, _ => Shade {})
        sums[placed.tile].add(wanted, Pose { flip: placed.flip })
      }
    },
    (edit sums, take part) => {
      for position, sum in part { sums[position].add(sum, Pose {}) }
    },
  )

  for position in pinned..@tiles.size {
    @tiles[position] = totals[position].improve(@tiles[position])
  }
}
