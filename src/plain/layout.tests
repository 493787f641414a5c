import parallel
import ../array
import ./cell { Cell }
import ./demand { Demand }
import ./lines { Crossing }
import ../machine { Placement, TileSet }
import ./search
import ../shade { Shade }
import ../tile { Pose, Tile, canonical }

pub data Layout { tiles: TileSet, placements: List<Placement>, line_weight: F32 }

pub fn Layout.of(cells: [Cell], take tiles: TileSet, line_weight: F32) -> Layout {
  positions = positions_of(tiles)
  placements =
    cells.map(target => place_own_pattern(target, tiles, positions) else target.place_flat())
  Layout { tiles, placements, line_weight }
}

const refining_rounds = 5

pub fn Layout.refine(edit self, cells: [Cell], pinned: Size) {
  @improve_placements(cells, @settle_exact_cells(cells), :as_painted)
  for _ in 0..refining_rounds {
    @improve_tiles(cells, pinned)
    inexact = @settle_exact_cells(cells)

    for is_odd in [false, true] {
      @improve_placements(cells, inexact.filter(i => cells[i].is_odd == is_odd), :as_placed)
    }
  }
}

pub type Neighbors = as_painted | as_placed

fn Layout.neighbor_error(
  self,
  cells: [Cell],
  index: Size,
  crossing: Crossing,
  neighbors: Neighbors,
) -> Shade {
  other = index + crossing.cells_away
  match neighbors {
    :as_painted => Shade {}
    :as_placed => cells[other].error_at(@placements[other], @tiles, crossing.across)
  }
}

fn positions_of(tiles: TileSet) -> Map<Tile, u8> {
  Map.of_pairs(List.filled_by(tiles.size, i => (canonical(tiles[i]), u8(i))))
}

fn place_own_pattern(target: Cell, tiles: TileSet, positions: Map<Tile, u8>) -> Placement? {
  if target.is_flat() { return target.place_flat() }
  position = try positions.get(canonical(target.pattern))
  target.place(position, try tile.find_pose(tiles[position], target.pattern))
}

fn Layout.settle_exact_cells(edit self, cells: [Cell]) -> List<Size> {
  positions = positions_of(@tiles)
  var inexact = List<Size>()
  for i, target in cells {
    if not target.has_extra_colors and place_own_pattern(target, @tiles, positions) is some(exact) {
      @placements[i] = exact
    } else {
      inexact.push(i)
    }
  }

  inexact
}

fn Layout.improve_placements(edit self, cells: [Cell], movers: [Size], neighbors: Neighbors) {
  demands = movers.map(i => {
    cells[i].demand(
      cells[i].paper,
      cells[i].ink,
      @line_weight,
      crossing => @neighbor_error(cells, i, crossing, neighbors),
    )
  })

  best = search.best_tiles(demands, @tiles)
  chosen = List.filled_by(movers.size, k => {
    found = cells[movers[k]].place(u8(best[k]), demands[k].best_pose(@tiles[best[k]]))
    @best_placement(cells, movers[k], found, neighbors)
  })

  for k, i in movers { @placements[i] = chosen[k] }
}

fn Layout.best_placement(
  self,
  cells: [Cell],
  index: Size,
  found: Placement,
  neighbors: Neighbors,
) -> Placement {
  present = @placements[index]
  target = cells[index]
  options = [found, target.recolor(found, @tiles), present, target.recolor(present, @tiles)]
  var best = found, least = F32.infinity()
  for i, option in options {
    if options[..i].has(option) { continue }
    cost = @cost_of(cells, index, option, neighbors)
    if cost < least { (best, least) = (option, cost) }
  }

  best
}

pub fn Layout.cost_of(
  self,
  cells: [Cell],
  index: Size,
  option: Placement,
  neighbors: Neighbors,
) -> F32 {
  errors: [Shade; 64] = array.filled_by(spot => cells[index].error_at(option, @tiles, spot))
  var breaks = F32(0)
  for spot in lines.edge_spots { breaks += lines.stub_share * errors[spot].dot(errors[spot]) }
  for crossing in cells[index].crossings {
    breaks += errors[crossing.spot].squared_distance(
      @neighbor_error(cells, index, crossing, neighbors)
    )
  }

  cells[index].prominence() * (demand.cost_of_errors(errors) + @line_weight * breaks)
}

const summing_parts = 16

fn Layout.improve_tiles(edit self, cells: [Cell], pinned: Size) {
  totals = parallel.fold(
    cells.size,
    summing_parts,
    List.filled(@tiles.size, Demand {}),
    (edit sums, i) => {
      placed = @placements[i]
      if not placed.is_flat() {
        wanted = cells[i].demand(placed.paper, placed.ink, @line_weight, _ => Shade {})
        sums[placed.tile].add(wanted, Pose { flip: placed.flip })
      }
    },
    (edit sums, take part) => {
      for position, sum in part { sums[position].add(sum, Pose {}) }
    },
  )

  for position in pinned..@tiles.size {
    @tiles[position] = totals[position].improve(@tiles[position])
  }
}
