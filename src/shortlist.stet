// The few cheapest tiles that have been offered to one demand.

import ./search { Match, no_tile }

const length = 4

// `matches` starts with the best, and its spare places are at the end. No tile that was left out
// costs less than `limit`.
pub type Shortlist {
  matches: [Match; length] = [Match {}; length],
  pub readonly limit: F32 = F32.infinity(),
}

pub fn Shortlist.new() -> Shortlist { Shortlist {} }

pub fn Shortlist.is_empty(self) -> Bool { @matches[0].position == no_tile }

pub fn Shortlist.best(self) -> u32 { @matches[0].position }

// A tile that costs more than the limit is refused even if there's room, since one that was left
// out may be cheaper.
pub inline fn Shortlist.offer(edit self, offered: Match) {
  if offered.cost > @limit { return }
  var passed_on = offered
  for i in 0..length {
    (held, wins) = (@matches[i], passed_on.beats(@matches[i]))
    @matches[i] = if wins { passed_on } else { held }
    passed_on = if wins { held } else { passed_on }
  }

  if @matches[length - 1].cost < @limit { @limit = @matches[length - 1].cost }
}

// Gives each tile its new position, or drops it if it has none. One that's at the limit is dropped
// too, since it may now come after another of the same cost. If none is left, the list starts
// afresh.
pub fn Shortlist.renumber(edit self, new_position: fn(u32) -> u32?) {
  var kept = Shortlist { limit: @limit }
  for held in @matches {
    if held.cost < @limit and new_position(held.position) is some(position) {
      kept.offer(Match { ..held, position })
    }
  }

  self = if kept.is_empty() { Shortlist {} } else { kept }
}
