// Chooses a tile, a pose and colors for each cell, and then fits the tiles and cells to each other.

import parallel
import ./album { Album }
import ./cell { Cell }
import ./chooser { Chooser }
import ./demand { Demand }
import ./lines { Crossing }
import ./machine { Placement, TileSet }
import ./search { Catalog, Query }
import ./shade { Shade }
import ./tile { Pose, Tile, canonical }

// `placements` has an item for each cell.
pub data Layout { tiles: TileSet, placements: List<Placement>, line_weight: F32 }

// Gives each cell its own pattern if the set has it, and otherwise a placeholder for `refine`.
pub fn Layout.of(cells: Album, take tiles: TileSet, line_weight: F32) -> Layout {
  positions = positions_of(tiles)
  by_kind = parallel.map(
    cells.kinds,
    kind => place_own_pattern(kind.cell, tiles, positions) else kind.cell.place_flat(),
  )
  Layout { tiles, placements: cells.kind_of.map(kind => by_kind[kind]), line_weight }
}

const refining_rounds = 5

// Takes turns at moving cells to better tiles and at fitting tiles to their cells. The first
// `pinned` tiles are left alone.
pub fn Layout.refine(edit self, cells: Album, pinned: Size) {
  // The placeholders say nothing about where lines will end up, so the first turn ignores them.
  @improve_placements(cells, @settle_exact_cells(cells), :as_painted)
  for _ in 0..refining_rounds {
    @improve_tiles(cells, pinned)
    inexact = @settle_exact_cells(cells)

    // If two neighbors moved at once, each could go to meet the line that the other has just left.
    for is_odd in [false, true] {
      @improve_placements(cells, inexact.filter(i => is_odd_cell(cells, i) == is_odd), :as_placed)
    }
  }
}

fn page_of(cells: Album, index: Size) -> album.Page {
  cells.pages[cells.pages.partition_point(page => page.end() <= index)]
}

// Odd and even cells alternate, like the squares of a chessboard.
fn is_odd_cell(cells: Album, index: Size) -> Bool {
  (left, top) = page_of(cells, index).corner_of(index)
  (left + top) / tile.side % 2 == 1
}

// Where a cell takes its neighbors' lines to be.
type Neighbors = as_painted | as_placed

fn Layout.neighbor_error(
  self,
  cells: Album,
  index: Size,
  crossing: Crossing,
  neighbors: Neighbors,
) -> Shade {
  other = index + crossing.cells_away(page_of(cells, index).columns)
  match neighbors {
    :as_painted => Shade {}
    :as_placed => Shade.of(@placements[other].color_at(@tiles, crossing.across))
      .minus(Shade.of(cells.color_at(cells.kind_of[other], crossing.across)))
  }
}

fn positions_of(tiles: TileSet) -> Map<Tile, u8> {
  Map.of_pairs(List.filled_by(tiles.size, i => (canonical(tiles[i]), u8(i))))
}

fn place_own_pattern(target: Cell, tiles: TileSet, positions: Map<Tile, u8>) -> Placement? {
  if target.is_flat() { return target.place_flat() }
  position = try positions.get(canonical(target.pattern))
  target.place(position, try tile.find_pose(tiles[position], target.pattern))
}

// A cell that can be exact always is, which is what keeps the protected ones. Returns the others.
fn Layout.settle_exact_cells(edit self, cells: Album) -> List<Size> {
  positions = positions_of(@tiles)
  var inexact = List<Size>()
  for i in 0..@placements.size {
    target = cells.cell(i)
    if not target.has_extra_colors and place_own_pattern(target, @tiles, positions) is some(exact) {
      @placements[i] = exact
    } else {
      inexact.push(i)
    }
  }

  inexact
}

const movers_per_task = 256

fn Layout.improve_placements(edit self, cells: Album, movers: [Size], neighbors: Neighbors) {
  catalog = Catalog.of(@tiles, List.filled_by(@tiles.size, position => position))
  chosen = parallel
    .map(movers.chunks(movers_per_task).list(), part => {
      var chooser = Chooser.new(), errors = List<Shade>(), placements = List<Placement>()
      for i in part {
        (target, pixels) = (cells.cell(i), cells.pixels_of(cells.kind_of[i]))
        errors.clear()
        target.crossings.each(
          (_, crossing) => errors.push(@neighbor_error(cells, i, crossing, neighbors))
        )
        wanted = target.demand(pixels, target.paper, target.ink, @line_weight, errors)
        best = catalog.best(Query.of(wanted)).position
        found = target.place(u8(best), wanted.best_pose(@tiles[best]))
        chooser.add(target, pixels, errors, found, @placements[i])
        if chooser.is_full() { chooser.choose(@tiles, @line_weight, edit placements) }
      }

      chooser.choose(@tiles, @line_weight, edit placements)
      placements
    })
    .flatten()

  for k, i in movers { @placements[i] = chosen[k] }
}

// The sums are split the same way on any number of cores, so that they round the same way.
const summing_parts = 16

// Every tile changes at once, so each aims at the lines as they were painted.
fn Layout.improve_tiles(edit self, cells: Album, pinned: Size) {
  totals = parallel.fold(
    @placements.size,
    summing_parts,
    List.filled(@tiles.size, Demand {}),
    (edit sums, i) => {
      placed = @placements[i]
      if not placed.is_flat() {
        wanted = cells.demand(cells.kind_of[i], placed.paper, placed.ink, @line_weight)
        sums[placed.tile].add(wanted, Pose { flip: placed.flip })
      }
    },
    (edit sums, take part) => {
      for position, sum in part { sums[position].add(sum, Pose {}) }
    },
  )

  for position in pinned..@tiles.size {
    @tiles[position] = totals[position].improve(@tiles[position])
  }
}
