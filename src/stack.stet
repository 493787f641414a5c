// Sixteen cells side by side, with one in each lane, for choosing their colors.
//
// Each lane adds its pixels up in their order, so a cell's colors don't depend on the others'.

import cpu/simd512
import ./picture { Pixels, Color }
import ./shade { Shade }
import ./tile { Tile }

pub const lanes = 16

// A number for each cell.
pub type Row = [F32; lanes]

// A packed color for each cell.
pub type Colors = [u32; lanes]

pub data ShadeRow { red: Row = [0.0; lanes], green: Row = [0.0; lanes], blue: Row = [0.0; lanes] }

pub inline fn ShadeRow.at(self, lane: Int) -> Shade {
  Shade { red: @red[lane], green: @green[lane], blue: @blue[lane] }
}

pub inline fn ShadeRow.set(edit self, lane: Int, shade: Shade) {
  (@red[lane], @green[lane], @blue[lane]) = (shade.red, shade.green, shade.blue)
}

pub inline fn ShadeRow.of(colors: Colors) -> ShadeRow {
  var shades = ShadeRow {}
  for k in 0..lanes { shades.set(k, Shade.of_packed(colors[k])) }
  shades
}

// A pattern for each cell, as its top half and its bottom half.
pub type Patterns = [[u32; lanes]; 2]

pub inline fn halves_of(tiles: [Tile; lanes]) -> Patterns {
  var halves = [[u32(0); lanes]; 2]
  for k in 0..lanes {
    (halves[0][k], halves[1][k]) = (u32(tiles[k] >> 32), u32.wrap(tiles[k]))
  }

  halves
}

// Visits each spot in turn, with a row whose sign bits say which cells have ink there.
pub inline fn each_spot(patterns: Patterns, visit: fn(Int, [i32; lanes])) {
  for half in 0..2 {
    var bits = [i32(0); lanes]
    for k in 0..lanes { bits[k] = i32.wrap(patterns[half][k]) }
    for spot in 32 * half..32 * half + 32 {
      visit(spot, bits)
      for k in 0..lanes { bits[k] = bits[k] <<% 1 }
    }
  }
}

// Each array has a row for each spot.
pub type Stack {
  colors: [Colors; 64] = [[0; lanes]; 64],
  pub readonly shades: [ShadeRow; 64] = [ShadeRow {}; 64],
}

pub fn Stack.new() -> Stack { Stack {} }

pub simd fn Stack.load(edit self, cells: [Pixels; lanes]) {
  simd512.enable()

  for lane in 0..lanes {
    var packed = [u32(0); 64]
    for spot in 0..64 { packed[spot] = cells[lane][spot].packed() }
    for quarter in 0..4 {
      for k in 0..lanes {
        @colors[lanes * quarter + lane][k] = packed[lanes * quarter + k]
      }
    }
  }

  for quarter in 0..4 {
    var rows = [[u32(0); lanes]; lanes]
    for i in 0..lanes { rows[i] = @colors[lanes * quarter + i] }
    columns = transpose(rows)
    for i in 0..lanes { @colors[lanes * quarter + i] = columns[i] }
  }

  for spot in 0..64 { @shades[spot] = ShadeRow.of(@colors[spot]) }
}

// Four perfect shuffles of the two halves turn the rows into columns.
inline fn transpose(square: [Colors; lanes]) -> [Colors; lanes] {
  var rows = copy square
  for _ in 0..4 {
    var shuffled = [[u32(0); lanes]; lanes]
    for i in 0..8 {
      for k in 0..lanes {
        shuffled[2 * i][k] = if k % 2 == 0 { rows[i][k / 2] } else { rows[8 + i][k / 2] }
      }

      for k in 0..lanes {
        shuffled[2 * i + 1][k] = if k % 2 == 0 {
          rows[i][8 + k / 2]
        } else {
          rows[8 + i][8 + k / 2]
        }
      }
    }

    rows = shuffled
  }

  rows
}

// A way to draw each of the cells.
pub data Drawings { patterns: Patterns, papers: Colors, inks: Colors }

pub fn Drawings.pattern(self, lane: Int) -> Tile {
  (Tile(@patterns[0][lane]) << 32) | Tile(@patterns[1][lane])
}

// For the paper and the ink of each pattern, chooses the pixel that's nearest to their average. The
// average itself would be a color that the artist never used. A side with no pixels is black.
pub simd fn Stack.color(self, patterns: Patterns) -> Drawings {
  simd512.enable()

  var paper_mean = ShadeRow {}, ink_mean = ShadeRow {}, ink_counts = [F32(0); lanes]
  each_spot(patterns, (spot, bits) => {
    for k in 0..lanes {
      (shade, ink_share) = (@shades[spot].at(k), if bits[k] < 0 { F32(1) } else { F32(0) })
      paper_mean.set(k, paper_mean.at(k).plus(shade.times(1.0 - ink_share)))
      ink_mean.set(k, ink_mean.at(k).plus(shade.times(ink_share)))
      ink_counts[k] += ink_share
    }
  })

  for k in 0..lanes {
    paper_mean.set(k, paper_mean.at(k).times(1.0 / (64.0 - ink_counts[k])))
    ink_mean.set(k, ink_mean.at(k).times(1.0 / ink_counts[k]))
  }

  var papers = [u32(0); lanes], paper_distances = [F32.infinity(); lanes]
  var inks = [u32(0); lanes], ink_distances = [F32.infinity(); lanes]
  each_spot(patterns, (spot, bits) => {
    for k in 0..lanes {
      is_ink = bits[k] < 0
      mean = Shade.choose(is_ink, ink_mean.at(k), paper_mean.at(k))
      distance = @shades[spot].at(k).squared_distance(mean)
      is_best_paper = (bits[k] >= 0) & (distance < paper_distances[k])
      is_best_ink = is_ink & (distance < ink_distances[k])
      papers[k] = if is_best_paper { @colors[spot][k] } else { papers[k] }
      paper_distances[k] = if is_best_paper { distance } else { paper_distances[k] }
      inks[k] = if is_best_ink { @colors[spot][k] } else { inks[k] }
      ink_distances[k] = if is_best_ink { distance } else { ink_distances[k] }
    }
  })

  Drawings { patterns, papers, inks }
}

const clustering_rounds = 3

// Splits each cell's pixels into two clusters, starting from two that are far apart. Each cluster
// has the pixel that it's gathered around, so neither is empty unless the cell is flat.
pub simd fn Stack.split(self) -> Drawings {
  simd512.enable()

  papers = @farthest_from(@mean())
  inks = @farthest_from(ShadeRow.of(papers))
  var drawn = Drawings { patterns: @nearer_to_ink(papers, inks), papers, inks }
  for _ in 0..clustering_rounds {
    drawn = @color(drawn.patterns)
    previous = replace(edit drawn.patterns, @nearer_to_ink(drawn.papers, drawn.inks))

    // Another round doesn't change a cell that has settled.
    if drawn.patterns == previous { break }
  }

  drawn
}

// Returns the one color that best suits each cell.
pub simd fn Stack.typical_colors(self) -> Colors {
  simd512.enable()

  mean = @mean()
  @pick((spot, k) => -@shades[spot].at(k).squared_distance(mean.at(k)))
}

inline fn Stack.farthest_from(self, origin: ShadeRow) -> Colors {
  @pick((spot, k) => @shades[spot].at(k).squared_distance(origin.at(k)))
}

// Returns the color of each cell's first pixel with the highest score.
inline fn Stack.pick(self, score_of: fn(Int, Int) -> F32) -> Colors {
  var best = [u32(0); lanes], highest = [-F32.infinity(); lanes]
  for spot in 0..64 {
    for k in 0..lanes {
      score = score_of(spot, k)
      best[k] = if score > highest[k] { @colors[spot][k] } else { best[k] }
      highest[k] = if score > highest[k] { score } else { highest[k] }
    }
  }

  best
}

inline fn Stack.mean(self) -> ShadeRow {
  var total = ShadeRow {}
  for spot in 0..64 {
    for k in 0..lanes { total.set(k, total.at(k).plus(@shades[spot].at(k))) }
  }

  for k in 0..lanes { total.set(k, total.at(k).times(1.0 / 64.0)) }
  total
}

inline fn Stack.nearer_to_ink(self, papers: Colors, inks: Colors) -> Patterns {
  (paper, ink) = (ShadeRow.of(papers), ShadeRow.of(inks))
  var patterns = [[u32(0); lanes]; 2]
  for half in 0..2 {
    var bits = [u32(0); lanes]
    for spot in 32 * half..32 * half + 32 {
      for k in 0..lanes {
        shade = @shades[spot].at(k)
        is_ink = shade.squared_distance(ink.at(k)) < shade.squared_distance(paper.at(k))
        bits[k] = (bits[k] <<% 1) | if is_ink { 1 } else { 0 }
      }
    }

    patterns[half] = bits
  }

  patterns
}
