// How noticeable a whole drawing of a cell is, for sixteen cells at a time. Unlike a demand, this
// can compare drawings that have different colors.

import cpu/simd512
import ./demand { blur_taps, sharpness, tone_weight }
import ./lines
import ./shade { Shade }
import ./stack { Drawings, Row, ShadeRow, Stack, lanes }
import ./tile { side }

// For each exit, which cells have a line there, and the error at its other end.
pub data Neighbors {
  exits: [u32; lanes] = [0; lanes],
  errors: [ShadeRow; 4 * side] = [ShadeRow {}; 4 * side],
}

// Room for the errors, and for one channel's blur along the rows.
pub type Appraiser {
  errors: [[Row; 64]; 3] = [[[0.0; lanes]; 64]; 3],
  across: [Row; 64] = [[0.0; lanes]; 64],
}

pub fn Appraiser.new() -> Appraiser { Appraiser {} }

pub simd fn Appraiser.costs(
  edit self,
  cells: Stack,
  drawn: Drawings,
  neighbors: Neighbors,
  line_weight: F32,
) -> Row {
  simd512.enable()

  (papers, inks) = (ShadeRow.of(drawn.papers), ShadeRow.of(drawn.inks))
  stack.each_spot(drawn.patterns, (spot, bits) => {
    var errors = ShadeRow {}
    for k in 0..lanes {
      shown = Shade.choose(bits[k] < 0, inks.at(k), papers.at(k))
      errors.set(k, shown.minus(cells.shades[spot].at(k)))
    }

    (@errors[0][spot], @errors[1][spot], @errors[2][spot]) = (errors.red, errors.green, errors.blue)
  })

  var costs = [F32(0); lanes]
  for channel in 0..3 {
    noticed = cost_of_errors(@errors[channel], edit @across)
    for k in 0..lanes { costs[k] += noticed[k] }
  }

  breaks = @breaks(neighbors)
  for k in 0..lanes { costs[k] += line_weight * breaks[k] }
  costs
}

inline fn Appraiser.error_at(self, spot: Int, lane: Int) -> Shade {
  Shade { red: @errors[0][spot][lane], green: @errors[1][spot][lane], blue: @errors[2][spot][lane] }
}

inline fn Appraiser.breaks(self, neighbors: Neighbors) -> Row {
  var breaks = [F32(0); lanes], any_exits = u32(0)
  for spot in tile.edge_spots {
    for k in 0..lanes {
      breaks[k] += lines.stub_share * @error_at(spot, k).dot(@error_at(spot, k))
    }
  }

  for k in 0..lanes { any_exits |= neighbors.exits[k] }
  if any_exits == 0 { return breaks }
  for exit in 0..4 * side {
    (spot, bit) = (lines.exit_spots[exit], u32(1) << exit)
    for k in 0..lanes {
      gap = @error_at(spot, k).squared_distance(neighbors.errors[exit].at(k))
      breaks[k] += if (neighbors.exits[k] & bit) != 0 { gap } else { 0.0 }
    }
  }

  breaks
}

// This is `dot(errors, notice(errors))` from ./demand in each lane, with its sums in the same
// order.
simd fn cost_of_errors(errors: [Row; 64], edit across: [Row; 64]) -> Row {
  simd512.enable()

  var sums = [[F32(0); lanes]; side]
  for y in 0..side {
    var row = [[F32(0); lanes]; side], blurred = [[F32(0); lanes]; side]
    for x in 0..side { row[x] = errors[side * y + x] }
    add_blur(row, edit blurred)
    for x in 0..side {
      across[side * y + x] = blurred[x]
      for k in 0..lanes { sums[x][k] += row[x][k] }
    }
  }

  tone = total_of(sums)
  for x in 0..side {
    var column = [[F32(0); lanes]; side], noticed = [[F32(0); lanes]; side], sum = [F32(0); lanes]
    for y in 0..side {
      column[y] = across[side * y + x]
      for k in 0..lanes {
        noticed[y][k] = sharpness * errors[side * y + x][k] + tone_weight * tone[k]
      }
    }

    add_blur(column, edit noticed)
    for y in 0..side {
      for k in 0..lanes { sum[k] += errors[side * y + x][k] * noticed[y][k] }
    }

    sums[x] = sum
  }

  total_of(sums)
}

inline fn add_blur(line: [Row; side], edit blurred: [Row; side]) {
  for at in 0..side {
    demand.each_tap(tap => {
      from = at + tap - 2
      if 0 <= from < side {
        for k in 0..lanes { blurred[at][k] += blur_taps[tap] * line[from][k] }
      }
    })
  }
}

inline fn total_of(sums: [Row; side]) -> Row {
  var total = [F32(0); lanes]
  for k in 0..lanes {
    total[k] = ((sums[0][k] + sums[4][k]) + (sums[1][k] + sums[5][k]))
      + ((sums[2][k] + sums[6][k]) + (sums[3][k] + sums[7][k]))
  }

  total
}
