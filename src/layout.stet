// Chooses a tile, a pose and colors for each cell, and then fits the tiles and cells to each other.

import parallel
import ./album { Album, DemandCache }
import ./array
import ./board { Board, Shown, Slot, Slots }
import ./cell { Cell }
import ./demand { Demand }
import ./machine { Placement, TileSet, max_tiles }
import ./search { Catalog, Match, no_tile }
import ./tile { Pose, Tile, canonical }
import ./turn { Neighbors, Turn }

// `sums` has, for each part of the cells, their combined demand on each tile.
pub type Layout {
  pub readonly board: Board,
  slots: List<Slot>,
  first_odd: Size,
  line_weight: F32,
  sums: List<List<Demand>> = [],
}

// Each cell that the tiles can draw exactly is drawn exactly, and will be left as it is.
pub spec fn Layout.is_settled(self, cells: Album) -> Bool {
  @has_slots_for(cells) and every i in 0..@slots.size {
    is_settled_slot(cells, @board.tiles, @slots[i], @board.shown[i].placement)
  }
}

spec fn Layout.has_slots_for(self, cells: Album) -> Bool {
  board.gives_each_cell_a_slot(cells, @slots, @board.slot_of) and @board.shown.size == @slots.size
}

spec fn is_settled_slot(cells: Album, tiles: [Tile], slot: Slot, placed: Placement) -> Bool {
  if slot.kind < cells.kinds.size and cells.kinds[slot.kind].cell.is_served_by(tiles) {
    slot.is_exact and placed.draws(tiles, cells.originals[slot.kind].pixels)
  }
}

// Gives each cell its own pattern if the set has it, and otherwise a placeholder for `refine`.
pub fn Layout.of(cells: Album, take tiles: TileSet, line_weight: F32) -> Layout {
  claim result.board.tiles == tiles and result.is_settled(cells)

  Slots { slots, first_odd, slot_of } = Slots.of(cells)
  positions = positions_of(tiles)
  var marked = slots
  var shown = List.filled(marked.size, Shown { placement: machine.blank, earlier_tile: 0 })
  parallel.each_index(marked.size, i => {
    target = cells.kinds[marked[i].kind].cell
    own = place_own_pattern(cells, marked[i].kind, tiles, positions)
    marked[i].is_exact = own is not none and not target.has_extra_colors
    shown[i].placement = own else target.place_flat()
  })

  Layout { board: Board { tiles, shown, slot_of }, slots: marked, first_odd, line_weight }
}

pub fn Layout.into_board(take self) -> Board {
  claim result == @board
  claim every cells: Album {
    if @is_settled(cells) { result.is_exact_where_served(cells) }
  }

  take @board
}

const refining_rounds = 5

// Takes turns at moving cells to better tiles and at fitting tiles to their cells. The first
// `pinned` tiles are left alone.
pub fn Layout.refine(edit self, cells: Album, pinned: Size) {
  claim if (old self).is_settled(cells) { @is_settled(cells) }
  claim keeps_pinned(@board.tiles, old @board.tiles, pinned)

  // The placeholders say nothing about where lines will end up, so the first turn ignores them.
  @improve_placements(cells, 0, @slots.size, @turn(:as_painted, []))
  for _ in 0..refining_rounds {
    invariant if (old self).is_settled(cells) { @is_settled(cells) }

    @board.step += 1
    redrawn = @improve_tiles(cells, pinned)
    if not redrawn.is_empty() { @follow_tiles(cells, redrawn) }

    // If two neighbors moved at once, each could go to meet the line that the other has just left.
    next = @turn(:as_placed, redrawn)
    for (start, end) in [(0, @first_odd), (@first_odd, @slots.size)] {
      @board.step += 1
      @improve_placements(cells, start, end, next)
    }
  }
}

pub spec fn keeps_pinned(tiles: [Tile], before: [Tile], pinned: Size) -> Bool {
  tiles.size == before.size and every i in 0..min(pinned, tiles.size) { tiles[i] == before[i] }
}

fn Layout.turn(self, neighbors: Neighbors, redrawn: [Size]) -> Turn {
  Turn {
    neighbors,
    line_weight: @line_weight,
    all: Catalog.of(@board.tiles, List.filled_by(@board.tiles.size, position => position)),
    redrawn: Catalog.of(@board.tiles, redrawn),
  }
}

fn Layout.improve_placements(edit self, cells: Album, start: Size, end: Size, next: Turn) {
  claim if (old self).is_settled(cells) { @is_settled(cells) }
  claim @board.tiles == old @board.tiles

  for moves in next.play(cells, @board, edit @slots, start, end) {
    invariant if (old self).is_settled(cells) { @is_settled(cells) }

    for move in moves { @board.shown[move.slot].change(move.to, @board.step) }
  }
}

spec fn finds_shapes(positions: Map<Tile, u8>, tiles: [Tile]) -> Bool {
  (every one in tiles { positions.has(tile.shape_of(one)) })
    and every shape, position in positions {
      position < tiles.size and tile.shape_of(tiles[position]) == shape
    }
}

fn positions_of(tiles: TileSet) -> Map<Tile, u8> {
  claim finds_shapes(result, tiles)

  var positions = Map<Tile, u8>()
  for i, one in tiles { positions[canonical(one)] = u8(i) }
  positions
}

fn place_own_pattern(
  cells: Album,
  kind: u32,
  tiles: TileSet,
  positions: Map<Tile, u8>,
) -> Placement? {
  claim if finds_shapes(positions, tiles) and cells.kinds[kind].cell.is_served_by(tiles) {
    result is some(placed) and placed.draws(tiles, cells.originals[kind].pixels)
  }

  target = cells.kinds[kind].cell
  if target.is_flat() { return target.place_flat() }
  position = try positions.get(canonical(target.pattern))
  pose = try tile.find_pose(tiles[position], target.pattern)
  proof if not target.has_extra_colors {
    cell.own_pattern_is_exact(target, cells.originals[kind].pixels, tiles, position, pose)
  }

  target.place(position, pose)
}

// A cell that can be exact always is, which is what keeps the protected ones. The others forget
// what they found, if it depended on a tile that has been redrawn.
fn Layout.follow_tiles(edit self, cells: Album, redrawn: [Size]) {
  claim if (old self).has_slots_for(cells) { @is_settled(cells) }
  claim @board.tiles == old @board.tiles

  var is_redrawn = [false; max_tiles]
  for position in redrawn { is_redrawn[position] = true }
  (tiles, positions, step) = (copy @board.tiles, positions_of(@board.tiles), @board.step)
  edit slots = @slots[..]
  edit shown = @board.shown[..]
  parallel.each_index(slots.size, i => {
    invariant every k in 0..i {
      k < shown.size and is_settled_slot(cells, tiles, slots[k], shown[k].placement)
    }

    (target, present) = (cells.kinds[slots[i].kind].cell, shown[i].placement)
    exact = if target.has_extra_colors {
      none
    } else {
      place_own_pattern(cells, slots[i].kind, tiles, positions)
    }

    placement = exact else present
    has_changed = placement != present or is_redrawn[present.tile]
    if has_changed { shown[i].change(placement, step) }
    found = slots[i].found.position
    if has_changed or exact is not none or (found != no_tile and is_redrawn[found]) {
      slots[i].found = Match {}
    }

    slots[i].is_exact = exact is not none
  })
}

// The sums are split the same way on any number of cores, so that they round the same way.
const summing_parts = 16

// Every tile changes at once, so each aims at the lines as they were painted. Returns the positions
// of those that changed.
fn Layout.improve_tiles(edit self, cells: Album, pinned: Size) -> List<Size> {
  claim keeps_pinned(@board.tiles, old @board.tiles, pinned)
  claim if result.is_empty() { @board.tiles == old @board.tiles }
  claim identical(@slots, old @slots)
    and @board.shown == old @board.shown
    and @board.slot_of == old @board.slot_of

  if @sums.is_empty() {
    @sums = List.filled(summing_parts, List.filled(@board.tiles.size, Demand {}))
  }

  (state, line_weight) = (@board, @line_weight)
  part_size = state.slot_of.size.ceil_div(summing_parts)
  @sums.parallel_each((part, edit sums) => {
    start = min(part * part_size, state.slot_of.size)
    update_sums(
      edit sums,
      cells,
      state,
      start,
      min(start + part_size, state.slot_of.size),
      line_weight,
    )
  })

  var redrawn = List<Size>()
  for position in pinned..@board.tiles.size {
    improved = total_demand(@sums, position).improve(@board.tiles[position])
    if replace(edit @board.tiles[position], improved) != improved { redrawn.push(position) }
  }

  redrawn
}

// Joins the parts in pairs, and then the pairs, as `parallel.fold` does in the plain version.
// Another order would round differently.
fn total_demand(sums: [List<Demand>], position: Size) -> Demand {
  var parts: [Demand; summing_parts] = array.filled_by(part => sums[part][position]), width = 1
  while width < summing_parts {
    for first in 0..summing_parts by 2 * width { parts[first].add(parts[first + width], Pose {}) }
    width *= 2
  }

  parts[0]
}

// Adds up the demands of the cells from `start` to `end` afresh, for each tile that one of them has
// joined or left. To take a cell's demand back out of a sum would round differently.
fn update_sums(
  edit sums: [Demand],
  cells: Album,
  state: Board,
  start: Size,
  end: Size,
  line_weight: F32,
) {
  var is_stale = [false; max_tiles]
  for slot in state.slot_of[start..end] {
    shown = state.shown[slot]
    if state.is_new(shown) {
      (is_stale[shown.placement.tile], is_stale[shown.earlier_tile]) = (true, true)
    }
  }

  if not is_stale.has(true) { return }
  for position in 0..sums.size {
    if is_stale[position] { sums[position] = Demand {} }
  }

  var cache = DemandCache.new(cells, line_weight)
  for index in start..end {
    later = index + album.prefetch_distance
    if later < end and is_stale[state.placement_of(later).tile] {
      cells.prefetch(cells.kind_of[later])
    }

    placed = state.placement_of(index)
    if is_stale[placed.tile] and not placed.is_flat() {
      wanted = cache.get(cells, cells.kind_of[index], placed.paper, placed.ink)
      sums[placed.tile].add(wanted, Pose { flip: placed.flip })
    }
  }
}
