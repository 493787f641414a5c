// The few cheapest tiles that have been offered to one demand.

import ./search { Match, no_tile }

const length = 4

// The lists start with the best, and their spare places are at the end. No tile that was left out
// costs less than `limit`.
pub type Shortlist {
  positions: [u32; length] = [no_tile; length],
  costs: [F32; length] = [F32.infinity(); length],
  pub readonly limit: F32 = F32.infinity(),
}

pub fn Shortlist.new() -> Shortlist { Shortlist {} }

pub fn Shortlist.is_empty(self) -> Bool { @positions[0] == no_tile }

pub fn Shortlist.best(self) -> u32 { @positions[0] }

// A tile that costs more than the limit is refused even if there's room, since one that was left
// out may be cheaper.
pub inline fn Shortlist.offer(edit self, offered: Match) {
  is_refused = offered.cost > @limit
  position = offered.position | (0 -% u32(Int(is_refused)))
  cost = if is_refused { F32.infinity() } else { offered.cost }
  var earlier_positions = [u32(0); length], earlier_costs = [F32(0); length]
  for k in 0..length {
    earlier_positions[k] = if k == 0 { 0 } else { @positions[k - 1] }
  }

  for k in 0..length {
    earlier_costs[k] = if k == 0 { -F32.infinity() } else { @costs[k - 1] }
  }

  var positions = copy @positions, costs = copy @costs
  for k in 0..length {
    wins = Match { position, cost }.beats(Match { position: positions[k], cost: costs[k] })
    won_earlier = Match { position, cost }.beats(Match {
      position: earlier_positions[k],
      cost: earlier_costs[k],
    })

    positions[k] = if won_earlier {
      earlier_positions[k]
    } else if wins {
      position
    } else {
      positions[k]
    }

    costs[k] = if won_earlier { earlier_costs[k] } else if wins { cost } else { costs[k] }
  }

  (@positions, @costs) = (positions, costs)
  @limit = if costs[length - 1] < @limit { costs[length - 1] } else { @limit }
}

// Gives each tile its new position, or drops it if it has none. One that's at the limit is dropped
// too, since it may now come after another of the same cost. If none is left, the list starts
// afresh.
pub inline fn Shortlist.renumber(edit self, new_position: fn(u32) -> u32?) {
  var kept = Shortlist { limit: @limit }
  for k in 0..length {
    if @costs[k] < @limit and new_position(@positions[k]) is some(position) {
      kept.offer(Match { position, cost: @costs[k] })
    }
  }

  self = if kept.is_empty() { Shortlist {} } else { kept }
}
