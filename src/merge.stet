// Brings the number of tiles down to the budget, by giving up those that are missed least.

import parallel
import ./album { Album, DemandCache }
import ./cell { Cell }
import ./demand { Demand }
import ./machine { TileCount }
import ./rivals { Fate, Rivals }
import ./search
import ./tile { Pose, Tile, canonical }

// Tiles, and for each the combined demand of the cells that use it. Protected cells need the first
// `pinned` tiles, so those are never changed or removed.
pub type Groups { pub readonly tiles: List<Tile>, pub readonly pinned: Size, demands: List<Demand> }

// Gives each pattern a tile, which it shares only with its own poses. Lines are expected to
// stay where they are in the neighboring cells.
pub fn Groups.of(cells: Album, line_weight: F32) -> Groups {
  var positions = Map<Tile, u32>()
  for kind in cells.kinds {
    if kind.cell.is_protected { _ = join(edit positions, kind.cell) }
  }

  pinned = positions.size
  members = cells.kinds.map(kind => join(edit positions, kind.cell))
  var demands = List.filled(positions.size, Demand {}), cache = DemandCache.new(cells, line_weight)
  for kind in cells.kind_of {
    member = members[kind] else continue
    one = cells.kinds[kind].cell
    demands[member.position].add(cache.get(cells, kind, one.paper, one.ink), member.pose)
  }

  Groups { tiles: positions.keys(), pinned, demands }
}

// A cell's group, and the pose in which it shows the group's tile.
data Member { position: u32, pose: Pose }

fn join(edit positions: Map<Tile, u32>, one: Cell) -> Member? {
  if one.is_flat() { return none }
  pattern = canonical(one.pattern)
  Member {
    position: positions.get_or_insert(pattern, u32(positions.size)),
    pose: tile.find_pose(pattern, one.pattern) else panic("a canonical tile has a pose"),
  }
}

pub fn Groups.shrink(edit self, budget: TileCount) {
  require @pinned <= budget
  claim @tiles.size <= budget

  if @tiles.size <= budget { return }
  var others = Rivals.of(@tiles)
  while @tiles.size > budget { @merge_cheapest(edit others, @tiles.size - budget) }
}

// The cells of group `from` could show the tile of group `into`, in this pose.
data Merge { from: Size, into: Size, pose: Pose, extra_cost: F32 }

fn Groups.possible_merges(self, edit others: Rivals) -> List<Merge> {
  others.update(@tiles, @pinned, position => @demands[position])
  parallel.filled_by(@tiles.size - @pinned, i => {
    from = @pinned + i
    into = others.best_for(from)
    wanted = @demands[from]
    pose = wanted.best_pose(@tiles[into])
    extra_cost = wanted.cost(pose.apply(@tiles[into])) - wanted.cost(@tiles[from])
    Merge { from, into, pose, extra_cost }
  })
}

// A round removes only this fraction of the excess, since each merge changes what others cost.
// The rounds get smaller as the merges get more painful.
const excess_per_merge = 4

// Always makes at least one merge.
fn Groups.merge_cheapest(edit self, edit others: Rivals, excess: Size) {
  var merges = @possible_merges(edit others)
  merges.sort_by(merge => merge.extra_cost)

  var fates = List.filled(@tiles.size, Fate.untouched), left = excess.ceil_div(excess_per_merge)
  for merge in merges[..excess] {
    if left == 0 { break }

    // The cost no longer holds if the group has grown, or the other tile has gone.
    if fates[merge.from] is not :untouched or fates[merge.into] is :removed { continue }
    @demands.edit_two(merge.into, merge.from, (edit into, edit from) => into.add(from, merge.pose))
    (fates[merge.from], fates[merge.into]) = (:removed, :grown)
    left -= 1
  }

  edit tiles = @tiles[..]
  parallel.each_index(fates.size, position => {
    if position >= @pinned and fates[position] is :grown {
      improved = @demands[position].improve(tiles[position])
      if improved != tiles[position] { (tiles[position], fates[position]) = (improved, :redrawn) }
    }
  })

  others.follow(fates, @tiles, moves_after(fates))
  remove_groups(edit @tiles, fates)
  remove_groups(edit @demands, fates)
}

// The last group takes the place of each one that's removed. Positions decide ties.
fn remove_groups<T>(edit items: List<T>, fates: [Fate]) {
  for position in reverse 0..fates.size {
    if fates[position] is :removed { _ = items.swap_remove(position) }
  }
}

// Returns each group's position once the others have been removed.
fn moves_after(fates: [Fate]) -> List<u32> {
  var survivors = List.filled_by(fates.size, position => u32(position))
  remove_groups(edit survivors, fates)
  var moves = List.filled(fates.size, search.no_tile)
  for position, before in survivors { moves[before] = u32(position) }
  moves
}
