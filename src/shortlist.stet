// The few cheapest tiles that have been offered to one demand.

import ./search { Match, no_tile }

const length = 4

// The lists start with the best, and their spare places are at the end.
type Ranking {
  positions: [u32; length] = [no_tile; length],
  costs: [F32; length] = [F32.infinity(); length],
}
  claim every k in 1..length { @costs[k - 1] <= @costs[k] and not @at(k).beats(@at(k - 1)) }

spec fn Ranking.at(self, k: Int) -> Match {
  require 0 <= k < length

  Match { position: @positions[k], cost: @costs[k] }
}

// No tile that was left out costs less than `limit`.
pub type Shortlist { ranking: Ranking = Ranking {}, pub readonly limit: F32 = F32.infinity() }
  claim @ranking.costs[0] <= @limit

pub fn Shortlist.new() -> Shortlist { Shortlist {} }

pub fn Shortlist.is_empty(self) -> Bool { @ranking.positions[0] == no_tile }

pub fn Shortlist.best(self) -> u32 {
  claim result == @top().position

  @ranking.positions[0]
}

pub spec fn Shortlist.top(self) -> Match {
  claim result.cost <= @limit

  @ranking.at(0)
}

// A tile that costs more than the limit is refused even if there's room, since one that was left
// out may be cheaper.
pub inline fn Shortlist.offer(edit self, offered: Match) {
  claim identical(@top(), if offered.beats((old self).top()) { offered } else { (old self).top() })
  claim @limit <= old @limit

  is_refused = offered.cost > @limit
  position = offered.position | (0 -% u32(Int(is_refused)))
  @ranking.insert(position, if is_refused { F32.infinity() } else { offered.cost })
  last = @ranking.costs[length - 1]
  @limit = if last < @limit { last } else { @limit }
}

inline fn Ranking.insert(edit self, position: u32, cost: F32) {
  spec offered = Match { position, cost }
  claim identical(@at(0), if offered.beats((old self).at(0)) { offered } else { (old self).at(0) })

  var earlier_positions = [u32(0); length], earlier_costs = [F32(0); length]
  for k in 0..length {
    earlier_positions[k] = if k == 0 { 0 } else { @positions[k - 1] }
  }

  for k in 0..length {
    earlier_costs[k] = if k == 0 { -F32.infinity() } else { @costs[k - 1] }
  }

  var positions = copy @positions, costs = copy @costs
  for k in 0..length {
    wins = Match { position, cost }.beats(Match { position: positions[k], cost: costs[k] })
    won_earlier = Match { position, cost }.beats(Match {
      position: earlier_positions[k],
      cost: earlier_costs[k],
    })

    positions[k] = if won_earlier {
      earlier_positions[k]
    } else if wins {
      position
    } else {
      positions[k]
    }

    costs[k] = if won_earlier { earlier_costs[k] } else if wins { cost } else { costs[k] }
  }

  (@positions, @costs) = (positions, costs)
}

// Gives each tile its new position, or drops it if it has none. One that's at the limit is dropped
// too, since it may now come after another of the same cost. If none is left, the list starts
// afresh.
pub inline fn Shortlist.renumber(edit self, new_position: fn(u32) -> u32?) {
  var kept = Ranking {}
  for k in 0..length {
    if @ranking.costs[k] < @limit and new_position(@ranking.positions[k]) is some(position) {
      kept.insert(position, @ranking.costs[k])
    }
  }

  self = if kept.positions[0] == no_tile {
    Shortlist {}
  } else {
    Shortlist { ranking: kept, limit: @limit }
  }
}
