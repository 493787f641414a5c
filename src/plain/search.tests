import ../array
import ../tile { Tile, poses, side }
import ./demand { Demand, Plane }

pub fn fold(plane: Plane) -> Plane {
  array.filled_by(i => {
    spot = i % 16 / 4 * side + i % 4
    across: F32 = if i / 16 % 2 == 1 { -1.0 } else { 1.0 }
    down: F32 = if i >= 32 { -1.0 } else { 1.0 }
    (plane[spot] + across * plane[spot ^ 7]) + down * (plane[spot ^ 56] + across * plane[spot ^ 63])
  })
}

// Returns the demand scaled, with its pull folded and rounded to 8 bits.
pub fn rounded(wanted: Demand) -> Demand {
  parts = fold(wanted.pull)
  var largest = F32(0)
  for value in parts { largest = max(largest, value.abs()) }
  scale: F32 = if largest > 1e-20 { 127.0 / largest } else { 1.0 }
  Demand { weight: wanted.weight * scale, pull: array.map(parts, part => (part * scale).round()) }
}

pub data Candidate { folded_poses: List<Plane>, energy: F32 }

pub fn Candidate.of(pattern: Tile) -> Candidate {
  Candidate {
    folded_poses: poses.map(pose => fold(demand.signs(pose.apply(pattern)))),
    energy: demand.energy(pattern),
  }
}

pub fn Candidate.cost(self, rounded_demand: Demand) -> F32 {
  var agreement = F32(0)
  for parts in @folded_poses {
    agreement = max(agreement, demand.dot(rounded_demand.pull, parts) / 2.0)
  }

  @energy * rounded_demand.weight - agreement
}

// With `skips_own`, a demand can't have the tile that's at its own position.
pub fn best_tiles(demands: [Demand], tiles: [Tile], skips_own: Bool = false) -> List<u32> {
  candidates = tiles.map(pattern => Candidate.of(pattern))
  List.filled_by(demands.size, own => {
    wanted = rounded(demands[own])
    var best = 0, least = F32.infinity()
    for position, candidate in candidates {
      cost = candidate.cost(wanted)
      if cost < least and not (skips_own and position == own) { (best, least) = (position, cost) }
    }

    u32(best)
  })
}
