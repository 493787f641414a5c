// What each cell shows while the layout is refined, and when that last changed.
//
// A cell's placement only depends on its kind and on the neighbors that its lines lead to. So the
// cells of one kind that have no such lines go through the same changes, and share a slot.

import ./album { Album, Page }
import ./cell { Cell }
import ./lines { Crossing }
import ./machine { Placement, Screen, TileSet }
import ./search { Match }
import ./shade { Shade }

// `index` is one of the slot's cells, in a picture with this many `columns`. `found` is the tile
// that the last search found, for as long as nothing that it depended on has changed.
pub data Slot {
  kind: u32,
  index: u32,
  columns: u32,
  found: Match = Match {},
  is_exact: Bool = false,
}

// The even cells' slots come first, and then from `first_odd` the odd ones'. They alternate like
// the squares of a chessboard. Each half is in order of kind.
pub data Slots { slots: List<Slot>, first_odd: Size, slot_of: List<u32> }

pub fn Slots.of(cells: Album) -> Slots {
  kinds = cells.kinds.size
  shares = cells.kinds.map(kind => kind.cell.is_flat() | (kind.cell.crossings.exits() == 0))
  var next = List.filled(2 * kinds, u32(0))
  each_cell(cells, (_, kind, parity, _) => {
    edit count = next[parity * kinds + kind]
    count = if shares[kind] { 1 } else { count + 1 }
  })

  var total = u32(0)
  for edit count in next { total += replace(edit count, total) }
  first_odd = Int(next.get(kinds) else 0)
  var slots = List.filled(total, Slot { kind: 0, index: 0, columns: 0 })
  var slot_of = List.filled(cells.kind_of.size, u32(0))
  each_cell(cells, (index, kind, parity, columns) => {
    edit slot = next[parity * kinds + kind]
    (slot_of[index], slots[slot]) = (slot, Slot { kind, index: u32(index), columns: u32(columns) })
    slot += u32(Int(not shares[kind]))
  })

  Slots { slots, first_odd, slot_of }
}

// Passes each cell's number, its kind, 1 if it's odd, and its picture's columns.
inline fn each_cell(cells: Album, visit: fn(Size, u32, Int, Size)) {
  for page in cells.pages {
    for row in 0..page.rows {
      start = page.start + row * page.columns
      for column, kind in cells.kind_of[start..start + page.columns] {
        visit(start + column, kind, (row + column) & 1, page.columns)
      }
    }
  }
}

// A round has three steps: the tiles change, and then the even cells, and then the odd ones.
pub type Step = u8

const steps_per_round = 3

// `earlier_tile` is the one that it had before the step `changed_at`.
pub data Shown { placement: Placement, earlier_tile: u8, changed_at: Step = 0 }

pub fn Shown.change(edit self, placement: Placement, step: Step) {
  self = Shown { placement, earlier_tile: @placement.tile, changed_at: step }
}

// `shown` has an item for each slot.
pub data Board { tiles: TileSet, shown: List<Shown>, slot_of: List<u32>, step: Step = 0 }

pub fn Board.placement_of(self, index: Size) -> Placement { @shown[@slot_of[index]].placement }

pub fn Board.screen(self, page: Page) -> Screen {
  Screen {
    columns: page.columns,
    rows: page.rows,
    cells: List.filled_by(page.columns * page.rows, i => @placement_of(page.start + i)),
  }
}

// Whether it has changed since the present step last came around.
pub fn Board.is_new(self, shown: Shown) -> Bool { Int(shown.changed_at) + steps_per_round >= @step }

fn Slot.neighbor(self, crossing: Crossing) -> Size { @index + crossing.cells_away(@columns) }

pub fn Board.has_new_neighbor(self, slot: Slot, target: Cell) -> Bool {
  var is_any = false
  target.crossings.each((_, crossing) => {
    is_any = is_any | @is_new(@shown[@slot_of[slot.neighbor(crossing)]])
  })

  is_any
}

// Appends how the pixel at the other end of each of a cell's crossings has been changed.
pub fn Board.add_neighbor_errors(self, cells: Album, slot: Slot, edit errors: List<Shade>) {
  cells.kinds[slot.kind].cell.crossings.each((_, crossing) => {
    other = slot.neighbor(crossing)
    drawn = @placement_of(other).color_at(@tiles, crossing.across)
    painted = cells.color_at(cells.kind_of[other], crossing.across)
    errors.push(Shade.of(drawn).minus(Shade.of(painted)))
  })
}
