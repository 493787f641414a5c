// Shows and counts the differences between a picture and its preview.

import cpu/simd512
import ./lines { Crossings }
import ./picture { Color, Picture }
import ./shade { Shade }
import ./source { Source }
import ./tile { Tile, side }

// `broken_pixels` counts the pixels at cells' edges where a line no longer meets its other half.
pub data Damage { map: Picture, changed_cells: Size, changed_pixels: Size, broken_pixels: Size }

const broken_color = Color { red: 0, green: 255, blue: 255 }

pub fn assess(art: Source, crossings: [Crossings], preview: Picture) -> Damage {
  require preview.width == art.picture.width, preview.height == art.picture.height

  width = preview.width
  var map = Picture {
    width,
    height: preview.height,
    pixels: List.filled(preview.pixels.size, picture.black),
  }

  var changed_cells = 0, changed_pixels = 0, broken_pixels = 0

  // These have a byte for each pixel across.
  var tints = List.filled(width, u8(0)), changes = List.filled(width, u8(0))
  for row in 0..art.rows() {
    first = row * art.columns()
    for column in 0..art.columns() {
      tints.store_le64(
        side * column,
        if art.is_protected[first + column] { protected_tints } else { 0 },
      )
    }

    changes.fill(0)
    for y in side * row..side * (row + 1) {
      (painted, drawn) = (art.picture.pixels.chunk(y, width), preview.pixels.chunk(y, width))
      changed_pixels += paint_row(
        painted,
        drawn,
        tints,
        edit changes,
        edit map.pixels.chunk(y, width),
      )
    }

    for column in 0..art.columns() {
      if changes.load_le64(side * column) == 0 { continue }
      changed_cells += 1
      corner = (side * column, side * row)
      broken_pixels += mark_breaks(
        art.picture,
        preview,
        corner,
        crossings[first + column],
        edit map,
      )
    }
  }

  Damage { map, changed_cells, changed_pixels, broken_pixels }
}

// An unchanged pixel is a dim gray, with this much more green in a protected cell.
const protected_tints: u64 = 70 * 0x0101_0101_0101_0101

// Sets the byte in `changes` of each pixel that changed, and returns how many did.
simd fn paint_row(
  painted: [Color],
  drawn: [Color],
  tints: [u8],
  edit changes: [u8],
  edit map: [Color],
) -> Size {
  require drawn.size == painted.size, tints.size == painted.size
  require changes.size == painted.size, map.size == painted.size

  simd512.enable()
  var changed: Size = 0
  for x in 0..painted.size {
    (own, shown) = (painted[x], drawn[x])
    level = u8((3 * u16(own.red) + 6 * u16(own.green) + u16(own.blue)) / 25)
    map[x] = Color { red: level, green: level +% tints[x], blue: level }
    differs =
      u8(Int(((own.red ^ shown.red) | (own.green ^ shown.green) | (own.blue ^ shown.blue)) != 0))
    changes[x] |= differs
    changed += differs
  }

  if changed == 0 { return 0 }
  for x in 0..painted.size {
    (own, shown, backdrop) = (painted[x].packed(), drawn[x].packed(), map[x].packed())
    map[x] = Color.of_packed(if own == shown { backdrop } else { heat(own, shown) })
  }

  changed
}

// Runs from dark red for the slightest change, through red, to yellow for black against white. The
// colors are packed.
inline fn heat(painted: u32, drawn: u32) -> u32 {
  distance = Shade.of_packed(painted).squared_distance(Shade.of_packed(drawn)).sqrt()
  level = i32((distance * 600.0).to_int_clamped(0, 450))
  u32(min(60 + level, 255)) | (u32(max(level - 195, 0)) << 8)
}

// Marks each changed pixel of one cell where a line is broken, and returns how many there are.
fn mark_breaks(
  art: Picture,
  preview: Picture,
  corner: (Size, Size),
  crossings: Crossings,
  edit map: Picture,
) -> Size {
  var broken: Tile = 0
  crossings.each((exit, crossing) => {
    (x, y) = (corner.0 + crossing.spot % side, corner.1 + crossing.spot / side)
    pixel = y * art.width + x
    if art.pixels[pixel] == preview.pixels[pixel] { return }
    other = (corner.1 + side * Int(crossing.rows_away) + crossing.across / side) * art.width
      + corner.0
      + side * Int(crossing.columns_away)
      + crossing.across % side
    if lines.is_broken(
      art,
      x,
      y,
      exit,
      error_at(art, preview, pixel),
      error_at(art, preview, other),
    ) {
      broken |= tile.bit_for(crossing.spot)
      map.pixels[pixel] = broken_color
    }
  })

  broken.count_ones()
}

fn error_at(art: Picture, preview: Picture, pixel: Int) -> Shade {
  Shade.of(preview.pixels[pixel]).minus(Shade.of(art.pixels[pixel]))
}
