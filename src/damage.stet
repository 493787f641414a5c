// Shows and counts the differences between a picture and its preview.

import cpu/simd512
import ./lines { Crossings }
import ./picture { Color, Picture }
import ./shade { Shade }
import ./source { Source }
import ./tile { Tile, side }

// `broken_pixels` counts the pixels at cells' edges where a line no longer meets its other half.
pub data Damage { map: Picture, changed_cells: Size, changed_pixels: Size, broken_pixels: Size }

const broken_color = Color { red: 0, green: 255, blue: 255 }

// On the map, a pixel that hasn't changed is gray, or green if it's protected. No other pixel has
// as much red as blue.
pub spec fn shows_damage(map: Picture, art: Source, preview: Picture) -> Bool {
  map.width == art.picture.width
    and map.height == art.picture.height
    and shows_damage_above(map, art, preview, map.height)
}

spec fn shows_damage_above(map: Picture, art: Source, preview: Picture, end: Int) -> Bool {
  every y in 0..end {
    every x in 0..map.width {
      tint = if art.is_protected.get(art.cell_of(x, y)) == true { 70 } else { 0 }
      is_right(map.pixel(x, y), art.picture.pixel(x, y), preview.pixel(x, y), tint)
    }
  }
}

spec fn is_right(mark: Color, painted: Color, drawn: Color, tint: Int) -> Bool {
  if painted != drawn { return mark.red != mark.blue }
  mark.red == mark.blue and mark.green == mark.red + tint
}

// How many of the first `count` pixels differ.
pub spec fn differences(painted: [Color], drawn: [Color], count: Int) -> Int {
  range_list(0, count).count(at => painted.get(at) != drawn.get(at))
}

pub fn assess(art: Source, crossings: [Crossings], preview: Picture) -> Damage {
  require preview.width == art.picture.width, preview.height == art.picture.height
  claim shows_damage(result.map, art, preview)
  claim result.changed_pixels
    == differences(art.picture.pixels, preview.pixels, preview.pixels.size)

  (width, columns) = (preview.width, art.columns())
  var map = picture.all_black(width, preview.height)
  var changed_cells = 0, changed_pixels = 0, broken_pixels = 0

  // These have a byte for each pixel across.
  var tints = List.filled(width, u8(0)), changes = List.filled(width, u8(0))
  for row in 0..art.rows() {
    invariant map.width == width and map.height == preview.height
    invariant changed_pixels == differences(art.picture.pixels, preview.pixels, 8 * row * width)

    set_tints(art.is_protected.chunk(row, columns), edit tints)
    changes.fill(0)
    for y in side * row..side * (row + 1) {
      invariant shows_damage_above(map, art, preview, y)
      invariant changed_pixels == differences(art.picture.pixels, preview.pixels, y * width)

      (painted, drawn) = (art.picture.pixels.chunk(y, width), preview.pixels.chunk(y, width))
      proof differences_add_up(art.picture.pixels, preview.pixels, y * width, width)
      changed_pixels += paint_row(
        painted,
        drawn,
        tints,
        edit changes,
        edit map.pixels.chunk(y, width),
      )
    }

    for column in 0..columns {
      invariant shows_damage_above(map, art, preview, 8 * row + 8)

      if changes.load_le64(side * column) == 0 { continue }
      changed_cells += 1
      corner = (side * column, side * row)
      broken_pixels += mark_breaks(
        art.picture,
        preview,
        corner,
        crossings[row * columns + column],
        edit map,
      )
    }
  }

  Damage { map, changed_cells, changed_pixels, broken_pixels }
}

proof fn differences_add_up(painted: [Color], drawn: [Color], start: Int, count: Int) {
  require 0 <= start, 0 <= count, start + count <= painted.size, start + count <= drawn.size
  claim differences(painted, drawn, start + count)
    == differences(painted, drawn, start)
      + differences(painted[start..start + count], drawn[start..start + count], count)
}

// An unchanged pixel is a dim gray, with this much more green in a protected cell.
const protected_tint: u8 = 70

inline fn set_tints(is_protected: [Bool], edit tints: [u8]) {
  require tints.size == side * is_protected.size
  claim every x in 0..tints.size {
    tints[x] == if is_protected[x / 8] { 70 } else { 0 }
  }

  for column in 0..is_protected.size {
    tints[side * column..side * column + side].fill(
      if is_protected[column] { protected_tint } else { 0 }
    )
  }
}

// Sets the byte in `changes` of each pixel that changed, and returns how many did.
simd fn paint_row(
  painted: [Color],
  drawn: [Color],
  tints: [u8],
  edit changes: [u8],
  edit map: [Color],
) -> Size {
  require drawn.size == painted.size, tints.size == painted.size
  require changes.size == painted.size, map.size == painted.size
  proved require every tint in tints { tint <= protected_tint }
  claim every x in 0..map.size { is_right(map[x], painted[x], drawn[x], tints[x]) }
  claim result == differences(painted, drawn, painted.size)

  simd512.enable()
  var changed: Size = 0
  for x in 0..painted.size {
    invariant every k in 0..x { is_right(map[k], painted[k], painted[k], tints[k]) }
    invariant changed == differences(painted, drawn, x)

    (own, shown) = (painted[x], drawn[x])
    level = u8((3 * u16(own.red) + 6 * u16(own.green) + u16(own.blue)) / 25)
    map[x] = Color { red: level, green: level +% tints[x], blue: level }
    differs =
      u8(Int(((own.red ^ shown.red) | (own.green ^ shown.green) | (own.blue ^ shown.blue)) != 0))
    changes[x] |= differs
    changed += differs
  }

  if changed == 0 { return 0 }
  for x in 0..painted.size {
    invariant every k in 0..x { is_right(map[k], painted[k], drawn[k], tints[k]) }
    invariant every k in x..map.size { is_right(map[k], painted[k], painted[k], tints[k]) }

    (own, shown, backdrop) = (painted[x].packed(), drawn[x].packed(), map[x].packed())
    map[x] = Color.of_packed(if own == shown { backdrop } else { heat(own, shown) })
  }

  changed
}

// Runs from dark red for the slightest change, through red, to yellow for black against white. The
// colors are packed.
inline fn heat(painted: u32, drawn: u32) -> u32 {
  claim Color.of_packed(result).red >= 60 and Color.of_packed(result).blue == 0

  distance = Shade.of_packed(painted).squared_distance(Shade.of_packed(drawn)).sqrt()
  level = i32((distance * 600.0).to_int_clamped(0, 450))
  u32(min(60 + level, 255)) | (u32(max(level - 195, 0)) << 8)
}

// Marks each changed pixel of one cell where a line is broken, and returns how many there are.
fn mark_breaks(
  art: Picture,
  preview: Picture,
  corner: (Size, Size),
  crossings: Crossings,
  edit map: Picture,
) -> Size {
  claim only_marks_changes(map, old map, art, preview)

  var broken: Tile = 0
  crossings.each((exit, crossing) => {
    (x, y) = (corner.0 + crossing.spot % side, corner.1 + crossing.spot / side)
    pixel = y * art.width + x
    if art.pixels[pixel] == preview.pixels[pixel] { return }
    other = (corner.1 + side * Int(crossing.rows_away) + crossing.across / side) * art.width
      + corner.0
      + side * Int(crossing.columns_away)
      + crossing.across % side
    if lines.is_broken(
      art,
      x,
      y,
      exit,
      error_at(art, preview, pixel),
      error_at(art, preview, other),
    ) {
      broken |= tile.bit_for(crossing.spot)
      map.pixels[pixel] = broken_color
    }
  })

  broken.count_ones()
}

spec fn only_marks_changes(map: Picture, before: Picture, art: Picture, preview: Picture) -> Bool {
  map.width == before.width and map.height == before.height and every at, mark in map.pixels {
    mark == before.pixels[at]
      or (mark == broken_color and art.pixels.get(at) != preview.pixels.get(at))
  }
}

fn error_at(art: Picture, preview: Picture, pixel: Int) -> Shade {
  Shade.of(preview.pixels[pixel]).minus(Shade.of(art.pixels[pixel]))
}
