// Finds where lines and outlines run from one cell into the next.

import masks
import cpu/simd512
import ./array
import ./demand { larger }
import ./picture { Color, Picture }
import ./shade { Shade }
import ./tile { Spot, side }

// A stray pixel at a cell's edge looks like the stub of a line, so an error anywhere on the edge
// counts for this much of a break.
pub const stub_share: F32 = 0.5

// Anything fainter than a seventh of the way from black to white isn't taken for a line.
const least_contrast: F32 = 0.02

// A side of a cell: its first pixel, the step along it, and the step that leaves the cell.
table Edge | start: (Int, Int) | along: (Int, Int) | outward: (Int, Int) {
  top      | (0, 0)            | (1, 0)            | (0, -1)
  bottom   | (0, 7)            | (1, 0)            | (0, 1)
  left     | (0, 0)            | (0, 1)            | (-1, 0)
  right    | (7, 0)            | (0, 1)            | (1, 0)
}

// A place where a line can leave a cell. Each edge has eight, so a corner's pixel is in two.
pub type Exit = Int where 0 <= it < 4 * side

// A pixel at a cell's edge, whose line goes on at the spot `across` of a cell that's beside it or
// at its corner.
pub data Crossing { spot: u8, across: u8, columns_away: i8, rows_away: i8 }

// Returns the difference between the two cells' numbers, in a picture with this many columns.
pub fn Crossing.cells_away(self, columns: Int) -> Int { @rows_away * columns + @columns_away }

fn Crossing.of(exit: Exit, shift: Int) -> Crossing {
  edge = Edge.all[exit / side]
  (x, y) = (edge.start.0 + exit % side * edge.along.0, edge.start.1 + exit % side * edge.along.1)
  next_x = x + edge.outward.0 + shift * edge.along.0
  next_y = y + edge.outward.1 + shift * edge.along.1
  Crossing {
    spot: u8(tile.spot_at(x, y)),
    across: u8(tile.spot_at(next_x.floor_mod(side), next_y.floor_mod(side))),
    columns_away: i8(next_x.floor_div(side)),
    rows_away: i8(next_y.floor_div(side)),
  }
}

const possible_crossings: [[Crossing; 3]; 4 * side] =
  array.filled_by(exit => array.filled_by(i => Crossing.of(exit, i - 1)))

pub const exit_spots = array.map(possible_crossings, shifted => shifted[0].spot)

// A cell's crossings, with a bit for each exit. A line goes on one pixel back along the edge, or
// one forward, or straight across if both bits are set.
pub data Crossings { back: u32 = 0, forward: u32 = 0 }

pub fn Crossings.exits(self) -> u32 { @back | @forward }

pub inline fn Crossings.each(self, visit: fn(Exit, Crossing)) {
  var left = u64(@exits())
  while left != 0 {
    exit = masks.first_set_bit(left)
    left = masks.clear_first_set_bit(left)
    visit(exit, possible_crossings[exit][1 + ((@forward >> exit) & 1) - ((@back >> exit) & 1)])
  }
}

// Returns the crossings of each of a picture's cells, in rows from the top left.
pub fn crossings_in(art: Picture) -> List<Crossings> {
  (columns, rows) = (art.width / side, art.height / side)
  var found = List.filled(columns * rows, Crossings {})
  var before = Strip.new(art.width), after = Strip.new(art.width)
  for row in 1..rows {
    before.load(art.pixels.chunk(row * side - 1, art.width))
    after.load(art.pixels.chunk(row * side, art.width))
    mark_crossings(before, after, :bottom, edit found[(row - 1) * columns..], 1)
    mark_crossings(after, before, :top, edit found[row * columns..], 1)
  }

  (before, after) = (Strip.new(art.height), Strip.new(art.height))
  var lefts = List.filled(art.height, picture.black)
  var rights = List.filled(art.height, picture.black)
  for column in 1..columns {
    for y in 0..art.height {
      at = y * art.width + column * side
      (lefts[y], rights[y]) = (art.pixels[at - 1], art.pixels[at])
    }

    before.load(lefts)
    after.load(rights)
    mark_crossings(before, after, :right, edit found[column - 1..], columns)
    mark_crossings(after, before, :left, edit found[column..], columns)
  }

  found
}

const lanes = 16

// How far along an edge the search looks from each pixel.
const margin = 2

// A whole row or column of a picture, with a margin at each end, and then room for a vector.
data Strip { length: Size, red: List<F32>, green: List<F32>, blue: List<F32> }

fn Strip.new(length: Size) -> Strip {
  blank = List.filled(length + 2 * margin + lanes, F32(0))
  Strip { length, red: blank, green: blank, blue: blank }
}

simd fn Strip.load(edit self, pixels: [Color]) {
  simd512.enable()

  edit red = @red[margin..margin + pixels.size]
  edit green = @green[margin..margin + pixels.size]
  edit blue = @blue[margin..margin + pixels.size]
  for i in 0..pixels.size {
    one = Shade.of(pixels[i])
    (red[i], green[i], blue[i]) = (one.red, one.green, one.blue)
  }

  for at in [-2, -1, @length, @length + 1] {
    one = Shade.of(pixels[reflect(at, @length)])
    (@red[margin + at], @green[margin + at], @blue[margin + at]) = (one.red, one.green, one.blue)
  }
}

// Steps that would leave the picture turn back, so that a dither goes on past its border.
fn reflect(at: Int, length: Int) -> Int {
  if at < length { at.abs() } else { 2 * (length - 1) - at }
}

// A vector's worth of a strip, with its margins.
data Window { red: [F32], green: [F32], blue: [F32] }

inline fn Strip.window(self, at: Size) -> Window {
  end = at + lanes + 2 * margin
  Window { red: @red[at..end], green: @green[at..end], blue: @blue[at..end] }
}

inline fn Window.at(self, at: Int) -> Shade {
  Shade { red: @red[margin + at], green: @green[margin + at], blue: @blue[margin + at] }
}

// Sets the bits of one edge of each cell along a strip. The cells are `step` apart.
simd fn mark_crossings(
  inside: Strip,
  outside: Strip,
  edge: Edge,
  edit cells: [Crossings],
  step: Size,
) {
  simd512.enable()

  for at in 0..inside.length by lanes {
    (own, other) = (inside.window(at), outside.window(at))
    var contrasts = [F32(0); lanes]
    for k in 0..lanes { contrasts[k] = line_contrast(i => own.at(k + i)) }
    lines = masks.bitmask_x16(k => contrasts[k] >= least_contrast)
    if lines == 0 { continue }

    // It looks straight across the edge, and then diagonally.
    straight = masks.bitmask_x16(k => continues(own.at(k), contrasts[k], i => other.at(k + i)))
    behind = masks.bitmask_x16(k => continues(own.at(k), contrasts[k], i => other.at(k + i - 1)))
    ahead = masks.bitmask_x16(k => continues(own.at(k), contrasts[k], i => other.at(k + i + 1)))

    // What's behind a strip's first pixel is a reflection of what's ahead of it.
    turns_back = behind & ~u16(Int(at == 0))
    back = lines & (straight | turns_back)
    forward = lines & (straight | (ahead & ~turns_back))
    for half in 0..min(2, (inside.length - at) / side) {
      edit marked = cells[(at / side + half) * step]
      marked.back |= u32(u8.wrap(back >> (side * half))) << (side * Int(edge))
      marked.forward |= u32(u8.wrap(forward >> (side * half))) << (side * Int(edge))
    }
  }
}

// Returns how much a pixel differs from one beside it, unless the two are part of a dither.
// `beside` gives the pixel that's some steps along the edge.
inline fn line_contrast(beside: fn(Int) -> Shade) -> F32 {
  (here, behind, ahead) = (beside(0), beside(-1), beside(1))
  (from_behind, from_ahead) = (here.squared_distance(behind), here.squared_distance(ahead))
  alternates_behind = is_alike(here, beside(-2), from_behind) & is_alike(behind, ahead, from_behind)
  alternates_ahead = is_alike(here, beside(2), from_ahead) & is_alike(behind, ahead, from_ahead)
  larger(
    if alternates_behind { 0.0 } else { from_behind },
    if alternates_ahead { 0.0 } else { from_ahead },
  )
}

// Whether a pixel has the line's color, and also stands out.
inline fn continues(line: Shade, contrast: F32, beside: fn(Int) -> Shade) -> Bool {
  next = beside(0)
  blends_in = is_alike(next, beside(-1), contrast) & is_alike(next, beside(1), contrast)
  is_alike(line, next, contrast) & (not blends_in)
}

inline fn is_alike(a: Shade, b: Shade, contrast: F32) -> Bool {
  a.squared_distance(b) <= contrast * 0.25
}

// Whether the two ends of the line at a pixel were changed so differently that they no longer meet.
// If both were changed alike, the line has moved or faded, but it isn't broken here.
pub fn is_broken(
  art: Picture,
  x: Int,
  y: Int,
  exit: Exit,
  own_error: Shade,
  other_error: Shade,
) -> Bool {
  (dx, dy) = Edge.all[exit / side].along
  contrast = line_contrast(steps => {
    Shade.of(art.at(reflect(x + steps * dx, art.width), reflect(y + steps * dy, art.height)))
  })

  not is_alike(own_error, other_error, contrast)
}
