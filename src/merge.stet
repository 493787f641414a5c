// Brings the number of tiles down to the budget, by giving up those that are missed least.

import parallel
import sorted/numbers
import ./album { Album, DemandCache }
import ./cell { Cell }
import ./demand { Demand }
import ./machine { TileCount }
import ./rivals { Fate, Rivals }
import ./rules { Scope }
import ./search
import ./tile { Pose, Tile, canonical, shape_of }

// Tiles, and for each the group of cells that use it. Protected cells need the first `pinned`
// tiles, so those are never changed or removed.
pub type Groups {
  pub readonly tiles: List<Tile>,
  pub readonly pinned: Size,
  groups: List<Group>,
  line_weight: F32,
}

// `sum` is the combined demand of the group's cells. Most groups have only one, of this `kind`,
// which shows the tile in this `pose`. Its demand is large, so it's worked out when it's needed.
data Group { kind: u32, pose: Pose, sum: Box<Demand>? = none, offer: Offer? = none }

// The group's cells could show another's tile, in this pose.
data Offer { tile: Tile, pose: Pose, extra_cost: F32 }

// Gives each pattern a tile, which it shares only with its own poses. Lines are expected to
// stay where they are in the neighboring cells.
pub fn Groups.of(cells: Album, line_weight: F32) -> Groups {
  claim result.pinned <= result.tiles.size
  claim are_the_shapes(result.tiles[..result.pinned], cells, :protected)
  claim are_the_shapes(result.tiles, cells, :all)

  var members = parallel.map(cells.kinds, kind => Member.of(kind.cell.pattern))
  var positions = Map<Tile, u32>(), groups = List<Group>()
  positions.reserve(members.size)
  add_groups(edit groups, edit positions, edit members, cells, takes_protected: true)
  pinned = positions.size
  add_groups(edit groups, edit positions, edit members, cells, takes_protected: false)
  sum_demands(edit groups, cells, members, line_weight)
  Groups { tiles: positions.keys(), pinned, groups, line_weight }
}

// There's one tile for each shape that these cells have, and no other.
pub spec fn are_the_shapes(tiles: [Tile], cells: Album, scope: Scope) -> Bool {
  tiles.all_distinct(one => one)
    and (every kind in cells.kinds {
      if needs_tile(kind.cell, scope) { tiles.has(shape_of(kind.cell.pattern)) }
    })
    and every one in tiles { is_needed(one, cells, scope) }
}

spec fn needs_tile(one: Cell, scope: Scope) -> Bool {
  one.paper != one.ink and (one.is_protected or scope is :all)
}

pub spec fn is_needed(shape: Tile, cells: Album, scope: Scope) -> Bool {
  any kind in cells.kinds {
    needs_tile(kind.cell, scope) and shape_of(kind.cell.pattern) == shape
  }
}

// Puts either the protected kinds or the others in groups. `positions` has each group's tile.
fn add_groups(
  edit groups: List<Group>,
  edit positions: Map<Tile, u32>,
  edit members: [Member],
  cells: Album,
  takes_protected: Bool,
) {
  spec scope = if takes_protected { Scope.protected } else { Scope.all }
  proved require have_shapes(members, cells)
  claim have_shapes(members, cells)
  claim (old positions).entry_list().is_prefix_of(positions.entry_list())
  claim every kind in cells.kinds {
    if not kind.cell.is_flat() and kind.cell.is_protected == takes_protected {
      positions.has(shape_of(kind.cell.pattern))
    }
  }

  claim every shape, _ in positions { (old positions).has(shape) or is_needed(shape, cells, scope) }

  for i, kind in cells.kinds {
    if kind.cell.is_flat() or kind.cell.is_protected != takes_protected { continue }
    edit member = members[i]
    member.position = positions.get_or_insert(member.tile, u32(groups.size))
    if member.position == groups.size { groups.push(Group { kind: u32(i), pose: member.pose }) }
  }
}

spec fn have_shapes(members: [Member], cells: Album) -> Bool {
  members.size == cells.kinds.size
    and every i, kind in cells.kinds { members[i].tile == shape_of(kind.cell.pattern) }
}

// A kind's tile, the pose in which it shows it, and its group. A flat kind has no group.
data Member { tile: Tile, pose: Pose, position: u32 = search.no_tile }

fn Member.of(pattern: Tile) -> Member {
  claim result.tile == shape_of(pattern)

  shared = canonical(pattern)
  Member {
    tile: shared,
    pose: tile.find_pose(shared, pattern) else panic("a canonical tile has a pose"),
  }
}

// Each task goes through all the cells, so that a group's are added in their order.
const summing_tasks = 8

// Gives a sum to each group of more than one cell.
fn sum_demands(edit groups: [Group], cells: Album, members: [Member], line_weight: F32) {
  var sizes = List.filled(groups.size, u32(0))
  position_of = members.map(member => member.position)
  for kind in cells.kind_of {
    if position_of[kind] != search.no_tile { sizes[position_of[kind]] += 1 }
  }

  groups.parallel_chunks(1 + groups.size / summing_tasks, (first, edit part) => {
    var cache = DemandCache.new(cells, line_weight)
    for kind in cells.kind_of {
      position = position_of[kind]
      if not (first <= position < first + part.size) or sizes[position] == 1 { continue }
      edit group = part[position - first]
      if group.sum is none { group.sum = Box.of(Demand {}) }
      one = cells.kinds[kind].cell
      if edit group.sum is some(sum) {
        sum.value.add(cache.get(cells, kind, one.paper, one.ink), members[kind].pose)
      }
    }
  })
}

fn Group.demand(self, cells: Album, line_weight: F32) -> Demand {
  if @sum is some(sum) { return sum.value }
  one = cells.kinds[@kind].cell
  var wanted = Demand {}
  wanted.add(cells.demand(@kind, one.paper, one.ink, line_weight), @pose)
  wanted
}

fn Groups.demand_at(self, cells: Album, position: Size) -> Demand {
  @groups[position].demand(cells, @line_weight)
}

pub spec fn have_same_start<T: Exact>(a: [T], b: [T], count: Int) -> Bool {
  count <= a.size and count <= b.size and every i in 0..count { identical(a[i], b[i]) }
}

pub fn Groups.shrink(edit self, cells: Album, budget: TileCount) {
  require @pinned <= budget, @pinned <= @tiles.size
  claim @tiles.size <= budget
  claim @pinned == old @pinned and have_same_start(@tiles, old @tiles, @pinned)
  claim if old @tiles.size <= budget { @tiles == old @tiles }

  if @tiles.size <= budget { return }
  var others = Rivals.of(@tiles)
  while @tiles.size > budget { @merge_cheapest(cells, edit others, @tiles.size - budget) }
}

// The cells of group `from` could show the tile of group `into`.
data Merge { from: Size, into: Size }

// Sorting by this keeps the order of the positions where the keys are the same.
fn ranked(key: u32, position: u32) -> u64 {
  claim u32.wrap(result) == position

  (u64(key) << 32) | u64(position)
}

// Brings each unpinned group's offer up to date, and returns their positions, ranked by its cost.
// An offer stands until either tile changes, or the group grows.
fn Groups.make_offers(edit self, cells: Album, edit others: Rivals) -> List<u64> {
  claim @pinned == old @pinned and @tiles == old @tiles
  claim every rank in result { u32.wrap(rank) >= @pinned }

  others.update(@tiles, @pinned, position => @demand_at(cells, position))
  (tiles, pinned, line_weight) = (@tiles[..], @pinned, @line_weight)
  size = 1 + min(tiles.size / 16, 1024)
  bounds = List.filled_by(
    1 + (tiles.size - pinned).ceil_div(size),
    i => min(pinned + i * size, tiles.size),
  )
  parts = parallel.map_parts(edit @groups, bounds, (number, edit part) => {
    renew_offers(edit part, bounds[number], tiles, cells, others, line_weight)
  })

  prove every part in parts {
    every rank in part { u32.wrap(rank) >= pinned }
  }

  var ranks = parts.flatten()
  prove every rank in ranks { u32.wrap(rank) >= pinned }
  numbers.sort_u64s(edit ranks)
  ranks
}

// Returns the rank of each of these groups, whose positions start at `first`.
fn renew_offers(
  edit groups: [Group],
  first: Size,
  tiles: [Tile],
  cells: Album,
  others: Rivals,
  line_weight: F32,
) -> List<u64> {
  claim every rank in result { u32.wrap(rank) >= first }

  var ranks = List.filled(groups.size, u64(0))
  for i in 0..groups.size {
    if groups.get(i + album.prefetch_distance) is some(later) and later.sum is none {
      cells.prefetch(later.kind)
    }

    from = first + i
    other = tiles[others.best_for(from)]
    offer = if groups[i].offer is some(standing) and standing.tile == other {
      standing
    } else {
      Offer.of(groups[i].demand(cells, line_weight), tiles[from], other)
    }

    groups[i].offer = offer
    ranks[i] = ranked(offer.extra_cost.ordered_bits(), u32(from))
  }

  ranks
}

fn Offer.of(wanted: Demand, own: Tile, other: Tile) -> Offer {
  pose = wanted.best_pose(other)
  Offer { tile: other, pose, extra_cost: wanted.cost(pose.apply(other)) - wanted.cost(own) }
}

// A round removes only this fraction of the excess, since each merge changes what others cost.
// The rounds get smaller as the merges get more painful.
const excess_per_merge = 4

// Always makes at least one merge.
fn Groups.merge_cheapest(edit self, cells: Album, edit others: Rivals, excess: Size) {
  require @pinned <= @tiles.size
  claim @pinned == old @pinned and have_same_start(@tiles, old @tiles, @pinned)

  var fates = List.filled(@tiles.size, Fate.untouched), merges = List<Merge>()
  wanted = excess.ceil_div(excess_per_merge)
  for rank in @make_offers(cells, edit others)[..excess] {
    if merges.size == wanted { break }
    from = Size(u32.wrap(rank))
    into = others.best_for(from)

    // The cost no longer holds if the group has grown, or the other tile has gone.
    if fates[from] is not :untouched or fates[into] is :removed { continue }
    (fates[from], fates[into]) = (:removed, :grown)
    merges.push(Merge { from, into })
  }

  // The sort is stable, so each group takes the others in from the cheapest on.
  merges.sort_by_int(merge => merge.into)
  grown = parallel.map(merges.chunks_by(merge => merge.into), joining => @grow(cells, joining))
  for (position, pattern, sum) in take grown {
    invariant fates.size == @tiles.size and every i in 0..@pinned { fates[i] is not :removed }

    (@groups[position].sum, @groups[position].offer) = (sum, none)
    if replace(edit @tiles[position], pattern) != pattern { fates[position] = :redrawn }
  }

  others.follow(fates, @tiles, moves_after(fates))
  remove_groups(edit @tiles, fates)
  remove_groups(edit @groups, fates)
}

// Returns the position of the group that these merges go into, with its new tile and demand.
fn Groups.grow(self, cells: Album, merges: [Merge]) -> (Size, Tile, Box<Demand>) {
  claim if result.0 < @pinned { @tiles.get(result.0) == result.1 }

  position = merges[0].into
  for merge in merges { cells.prefetch(@groups[merge.from].kind) }
  var sum = @demand_at(cells, position)
  for merge in merges {
    offer = @groups[merge.from].offer else panic("a merge comes from an offer")
    sum.add(@demand_at(cells, merge.from), offer.pose)
  }

  pattern = if position < @pinned { @tiles[position] } else { sum.improve(@tiles[position]) }
  (position, pattern, Box.of(sum))
}

// The last group takes the place of each one that's removed. Positions decide ties.
fn remove_groups<T>(edit items: List<T>, fates: [Fate]) {
  claim every count in 0..min(fates.size, old items.size) + 1 {
    if every i in 0..count { fates[i] is not :removed } { have_same_start(items, old items, count) }
  }

  for position in reverse 0..fates.size {
    if fates[position] is :removed { _ = items.swap_remove(position) }
  }
}

// Returns each group's position once the others have been removed.
fn moves_after(fates: [Fate]) -> List<u32> {
  var survivors = List.filled_by(fates.size, position => u32(position))
  remove_groups(edit survivors, fates)
  var moves = List.filled(fates.size, search.no_tile)
  for position, before in survivors { moves[before] = u32(position) }
  moves
}
