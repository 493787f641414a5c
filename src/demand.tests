import ./picture
import ./plain/demand as plain_demand
import ./samples { demand_for }
import ./tile { has_ink }

// The cost of drawing `pixels` with a pattern, worked out from each pair of errors.
fn plain_cost(pixels: [Color; 64], paper: Color, ink: Color, pattern: Tile) -> F64 {
  errors = List.filled_by(64, spot => {
    Shade.of(if has_ink(pattern, spot) { ink } else { paper }).minus(Shade.of(pixels[spot]))
  })

  taps = [6.0, 4.0, 1.0, 0.0, 0.0, 0.0, 0.0, 0.0]
  var total = 0.0
  for a in 0..64 {
    total += 0.12 * F64(errors[a].dot(errors[a]))
    for b in 0..64 {
      blur = taps[(a % 8 - b % 8).abs()] * taps[(a / 8 - b / 8).abs()] / 256.0
      total += (blur + 0.025) * F64(errors[a].dot(errors[b]))
    }
  }

  total
}

fn is_near(a: F64, b: F64) -> Bool { (a - b).abs() < 0.001 }

test "a demand compares tiles as the pixels' errors do" (
  pixels: [Color; 64],
  paper: Color,
  ink: Color,
  a: Tile,
  b: Tile,
) {
  demand = Demand.of(pixels, Shade.of(paper), Shade.of(ink))
  plain = plain_cost(pixels, paper, ink, a) - plain_cost(pixels, paper, ink, b)
  expect is_near(demand.cost(a) - demand.cost(b), plain)
}

test "the cost of errors is the plain version's" (pixels: [Color; 64]) {
  errors = array.map(pixels, color => Shade.of(color))
  black = picture.black
  expect is_near(plain_demand.cost_of_errors(errors), plain_cost(pixels, black, black, 0))
}

test "a sum of demands costs what its parts do" (a: Tile, b: Tile, pose: Pose, pattern: Tile) {
  var sum = demand_for(a)
  sum.add(demand_for(b), pose)
  expect is_near(
    sum.cost(pattern),
    demand_for(a).cost(pattern) + demand_for(b).cost(pose.apply(pattern)),
  )
}

test "no pose costs less than the best" (wanted: Tile, pattern: Tile, other: Pose) {
  demand = demand_for(wanted)
  best = demand.best_pose(pattern)
  expect demand.cost(best.apply(pattern)) <= demand.cost(other.apply(pattern)) + 0.001
}

test "64 wrong pixels in a shifted dither are less noticeable than 24 in a clump" {
  dither: Tile = 0xAA55_AA55_AA55_AA55
  shifted = demand_for(dither).cost(~dither) - demand_for(dither).cost(dither)
  clump = demand_for(0).cost(0x0000_7E7E_7E7E_0000) - demand_for(0).cost(0)
  expect 0.0 < shifted < clump
}

test "improving a tile never makes it worse, and mends a stray pixel" (
  wanted: Tile,
  start: Tile,
  spot: tile.Spot,
) {
  demand = demand_for(wanted)
  expect demand.cost(demand.improve(start)) <= demand.cost(start) + 0.001
  expect demand.improve(wanted ^ bit_for(spot)) == wanted
}

test "a demand has the plain version's numbers, to the last bit" (
  pixels: [Color; 64],
  colors: (Color, Color),
  pattern: Tile,
  pose: Pose,
) {
  (paper, ink) = (Shade.of(colors.0), Shade.of(colors.1))
  shades = array.map(pixels, color => Shade.of(color))
  var plain = plain_demand.Demand.of(shades, paper, ink)
  for spot in 0..64 {
    if is_on_edge[spot] > 0.0 { plain.insist(spot, shades[spot], paper, ink, 0.1) }
  }

  var fast = Demand.of(pixels, paper, ink, 0.1)
  plain.add(copy plain, pose)
  fast.add(copy fast, pose)
  expect fast.weight == plain.weight and fast.pull == plain.pull
  expect fast.cost(pattern) == plain.cost(pattern)
  expect fast.best_pose(pattern) == plain.best_pose(pattern)
  expect fast.improve(pattern) == plain.improve(pattern)
}
