// What each cell shows while the layout is refined, and when that last changed.
//
// A cell's placement only depends on its kind and on the neighbors that its lines lead to. So the
// cells of one kind that have no such lines go through the same changes, and share a slot.

import ./album { Album, Page }
import ./cell { Cell }
import ./lines { Crossing }
import ./machine { Placement, Screen, TileSet }
import ./search { Match }
import ./shade { Shade }

// `index` is one of the slot's cells, in a picture with this many `columns`. `found` is the tile
// that the last search found, for as long as nothing that it depended on has changed.
pub data Slot {
  kind: u32,
  index: u32,
  columns: u32,
  found: Match = Match {},
  is_exact: Bool = false,
}

// The even cells' slots come first, and then from `first_odd` the odd ones'. They alternate like
// the squares of a chessboard. Each half is in order of kind.
pub data Slots { slots: List<Slot>, first_odd: Size, slot_of: List<u32> }

pub fn Slots.of(cells: Album) -> Slots {
  claim gives_each_cell_a_slot(cells, result.slots, result.slot_of)

  kinds = cells.kinds.size
  shares = cells.kinds.map(kind => kind.cell.is_flat() | (kind.cell.crossings.exits() == 0))
  var slot_of = sorting_keys(cells)
  spec keys = slot_of
  ends = number_in_order(edit slot_of, shares + shares)
  var slots = List.filled(ends.last() else 0, Slot { kind: 0, index: 0, columns: 0 })
  for number, page in cells.pages {
    invariant every i in 0..album.start_of(cells.pages, number) {
      slots.get(slot_of[i])?.kind == cells.kind_of[i]
    }

    for index in page.start..page.end() {
      invariant every i in 0..index { slots.get(slot_of[i])?.kind == cells.kind_of[i] }

      slots[slot_of[index]] = Slot {
        kind: cells.kind_of[index],
        index: u32(index),
        columns: u32(page.columns),
      }
    }
  }

  Slots { slots, first_odd: ends[..kinds].last() else 0, slot_of }
}

// A cell is never given the slot of another kind.
pub spec fn gives_each_cell_a_slot(cells: Album, slots: [Slot], slot_of: [u32]) -> Bool {
  slot_of.size == cells.kind_of.size
    and every i in 0..slot_of.size { slots.get(slot_of[i])?.kind == cells.kind_of[i] }
}

spec fn are_keys_for(cells: Album, keys: [u32]) -> Bool {
  keys.size == cells.kind_of.size
    and every i, kind in cells.kind_of { keys[i] == kind or keys[i] == kind + cells.kinds.size }
}

// Returns each cell's kind, plus the number of kinds if the cell is odd.
fn sorting_keys(cells: Album) -> List<u32> {
  claim are_keys_for(cells, result)

  var keys = copy cells.kind_of
  for page in cells.pages {
    invariant are_keys_for(cells, keys)

    for row in 0..page.rows {
      start = page.start + row * page.columns
      for index in start + 1 - row % 2..start + page.columns by 2 {
        keys[index] = cells.kind_of[index] + u32(cells.kinds.size)
      }
    }
  }

  keys
}

// Replaces each key with its place in a stable sort. If a key `shares`, all of its copies get one
// place. Returns where each key's places end.
fn number_in_order(edit keys: [u32], shares: [Bool]) -> List<u32> {
  spec given = old keys
  claim every i in 0..keys.size {
    every j in 0..keys.size {
      if keys[i] == keys[j] { given[i] == given[j] }
    }
  }

  var next = List.filled(shares.size, u32(0))
  for key in keys {
    next[key] = if shares[key] { 1 } else { next[key] + 1 }
  }

  var ends = List<u32>(), total = u32(0)
  for key in 0..next.size {
    invariant next.size == shares.size and ends.size == key
    invariant every k in key..next.size { next[k] == places_for(k, keys, shares) }
    invariant every k in 0..key {
      next[k] + places_for(k, keys, shares) == ends[k] and ends[k] <= total
    }

    invariant every k in 0..key {
      every earlier in 0..k { ends[earlier] <= next[k] }
    }

    total += replace(edit next[key], total)
    ends.push(total)
  }

  spec starts = next
  for i in 0..keys.size {
    invariant every j in i..keys.size { keys[j] == given[j] }
    invariant every k in 0..next.size {
      next[k] == starts[k] + if shares[k] { 0 } else { given[..i].count(one => one == k) }
    }

    invariant every j in 0..i {
      given[j] < shares.size and starts[given[j]] <= keys[j] < ends[given[j]]
    }

    key = keys[i]
    keys[i] = next[key]
    next[key] += u32(Int(not shares[key]))
  }

  ends
}

spec fn places_for(key: Int, keys: [u32], shares: [Bool]) -> Int {
  count = keys.count(one => one == key)
  if shares.get(key) == true { min(count, 1) } else { count }
}

// A round has three steps: the tiles change, and then the even cells, and then the odd ones.
pub type Step = u8

const steps_per_round = 3

// `earlier_tile` is the one that it had before the step `changed_at`.
pub data Shown { placement: Placement, earlier_tile: u8, changed_at: Step = 0 }

pub fn Shown.change(edit self, placement: Placement, step: Step) {
  self = Shown { placement, earlier_tile: @placement.tile, changed_at: step }
}

// `shown` has an item for each slot.
pub data Board { tiles: TileSet, shown: List<Shown>, slot_of: List<u32>, step: Step = 0 }

pub fn Board.placement_of(self, index: Size) -> Placement { @shown[@slot_of[index]].placement }

spec fn Board.placed_at(self, index: Int) -> Placement? {
  @shown.get(try @slot_of.get(index))?.placement
}

// Each cell that the tiles can draw exactly is drawn exactly.
pub spec fn Board.is_exact_where_served(self, cells: Album) -> Bool {
  every index, kind in cells.kind_of {
    if cells.kinds[kind].cell.is_served_by(@tiles) {
      @placed_at(index) is some(placed) and placed.draws(@tiles, cells.originals[kind].pixels)
    }
  }
}

// The screen has the placements of this page's cells.
pub spec fn Board.is_on(self, screen: Screen, page: Page) -> Bool {
  screen.columns == page.columns
    and screen.rows == page.rows
    and every i, placed in screen.cells { @placed_at(page.start + i) == placed }
}

pub fn Board.screen(self, page: Page) -> Screen {
  claim @is_on(result, page)

  Screen {
    columns: page.columns,
    rows: page.rows,
    cells: List.filled_by(page.columns * page.rows, i => @placement_of(page.start + i)),
  }
}

// Whether it has changed since the present step last came around.
pub fn Board.is_new(self, shown: Shown) -> Bool { Int(shown.changed_at) + steps_per_round >= @step }

fn Slot.neighbor(self, crossing: Crossing) -> Size { @index + crossing.cells_away(@columns) }

pub fn Board.has_new_neighbor(self, slot: Slot, target: Cell) -> Bool {
  var is_any = false
  target.crossings.each((_, crossing) => {
    is_any = is_any | @is_new(@shown[@slot_of[slot.neighbor(crossing)]])
  })

  is_any
}

// Appends how the pixel at the other end of each of a cell's crossings has been changed.
pub fn Board.add_neighbor_errors(self, cells: Album, slot: Slot, edit errors: List<Shade>) {
  cells.kinds[slot.kind].cell.crossings.each((_, crossing) => {
    other = slot.neighbor(crossing)
    drawn = @placement_of(other).color_at(@tiles, crossing.across)
    painted = cells.color_at(cells.kind_of[other], crossing.across)
    errors.push(Shade.of(drawn).minus(Shade.of(painted)))
  })
}
