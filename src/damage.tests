import ./picture { black, gray, white }
import ./plain/damage as plain_damage
import ./samples { sketchy_source, source_of, strip_of }

fn assess_all(art: Source, preview: Picture) -> Damage {
  assess(art, lines.crossings_in(art.picture), preview)
}

fn heat_of(painted: Color, drawn: Color) -> Color {
  Color.of_packed(heat(painted.packed(), drawn.packed()))
}

fn is_marked(color: Color) -> Bool { color.red != color.blue }

test "the map marks every changed pixel, and no other" (
  colors: [Color; 5],
  changes: List<(u8, Color)>,
  is_protected: [Bool; 4],
) {
  art = picture.paint(16, 16, (x, y) => colors[(x * y + x / 3) % 5])
  var preview = copy art
  for (pixel, color) in changes { preview.pixels[pixel] = color }

  damage = assess_all(Source { picture: art, is_protected: copy is_protected[..] }, preview)
  for pixel, color in damage.map.pixels {
    expect is_marked(color) == (preview.pixels[pixel] != art.pixels[pixel])
  }

  expect damage.changed_pixels == damage.map.pixels.count(color => is_marked(color))
}

test "the slightest change shows, and a larger one is brighter" {
  expect heat_of(black, Color { ..black, blue: 1 }) == Color { red: 60, green: 0, blue: 0 }
  expect heat_of(black, gray(85)).red == 255
  expect heat_of(black, white) == Color { red: 255, green: 255, blue: 0 }
}

test "a line is broken if one half moves, but not if both do" {
  (line, lower): (tile.Tile, tile.Tile) = (0xFF << 32, 0xFF << 24)
  art = source_of(strip_of([line, line]), [0])
  damage = assess_all(art, strip_of([line, lower]))
  expect damage.changed_cells == 1 and damage.changed_pixels == 16 and damage.broken_pixels == 2
  expect damage.map.at(8, 3) == broken_color and damage.map.at(8, 4) == broken_color
  expect damage.map.at(0, 0) == Color { red: 0, green: 70, blue: 0 }
  expect assess_all(art, strip_of([lower, lower])).broken_pixels == 0
}

test "the map and the counts are the plain version's" (
  colors: [Color; 4],
  seeds: (u16, u16),
  protected: u8,
) {
  art = source_of(sketchy_source(colors, seeds.0).picture, [protected % 12])
  preview = sketchy_source(colors, seeds.1).picture
  (fast, plain) = (assess_all(art, preview), plain_damage.assess(art, preview))
  expect fast.map == plain.map and fast.broken_pixels == plain.broken_pixels
  expect fast.changed_cells == plain.changed_cells and fast.changed_pixels == plain.changed_pixels
}
