import ../shade { Shade }
import ../tile { Pose, Tile, canonical }
import ./cell { Cell }
import ./demand { Demand }
import ./search

pub data Groups { tiles: List<Tile>, pinned: Size, demands: List<Demand> }

pub fn Groups.of(cells: [Cell], line_weight: F32) -> Groups {
  var positions = Map<Tile, Size>()
  for member in cells {
    if member.is_protected { add_pattern(edit positions, member) }
  }

  pinned = positions.size
  for member in cells { add_pattern(edit positions, member) }

  var demands = List.filled(positions.size, Demand {})
  for member in cells {
    if member.is_flat() { continue }
    pattern = canonical(member.pattern)
    position = positions.get(pattern) else panic("every pattern was added")
    pose = tile.find_pose(pattern, member.pattern) else panic("a canonical tile has a pose")
    demands[position].add(member.demand(member.paper, member.ink, line_weight, _ => Shade {}), pose)
  }

  Groups { tiles: positions.keys(), pinned, demands }
}

fn add_pattern(edit positions: Map<Tile, Size>, member: Cell) {
  if not member.is_flat() {
    _ = positions.get_or_insert(canonical(member.pattern), positions.size)
  }
}

pub fn Groups.shrink(edit self, budget: Size) {
  while @tiles.size > budget { @merge_cheapest(@tiles.size - budget) }
}

data Merge { from: Size, into: Size, pose: Pose, extra_cost: F32 }

fn Groups.possible_merges(self) -> List<Merge> {
  others = search.best_tiles(@demands, @tiles, skips_own: true)
  List.filled_by(others.size - @pinned, i => {
    from = @pinned + i
    into = Int(others[from])
    wanted = @demands[from]
    pose = wanted.best_pose(@tiles[into])
    extra_cost = wanted.cost(pose.apply(@tiles[into])) - wanted.cost(@tiles[from])
    Merge { from, into, pose, extra_cost }
  })
}

type Fate = untouched | grown | removed

fn Groups.merge_cheapest(edit self, excess: Size) {
  var merges = @possible_merges()
  merges.sort_by(merge => merge.extra_cost)

  var fates = List.filled(@tiles.size, Fate.untouched), left = excess.ceil_div(4)
  for merge in merges[..excess] {
    if left == 0 { break }
    if fates[merge.from] is not :untouched or fates[merge.into] is :removed { continue }
    @demands.edit_two(merge.into, merge.from, (edit into, edit from) => into.add(from, merge.pose))
    (fates[merge.from], fates[merge.into]) = (:removed, :grown)
    left -= 1
  }

  for position in @pinned..@tiles.size {
    if fates[position] is :grown {
      @tiles[position] = @demands[position].improve(@tiles[position])
    }
  }

  for position in reverse 0..fates.size {
    if fates[position] is :removed {
      _ = @tiles.swap_remove(position)
      _ = @demands.swap_remove(position)
    }
  }
}
