import ./cell
import ./lines
import ../picture { Color, Picture }
import ../shade { Shade }
import ../source { Source }
import ../tile { Tile }

pub data Damage { map: Picture, changed_cells: Size, changed_pixels: Size, broken_pixels: Size }

const broken_color = Color { red: 0, green: 255, blue: 255 }

pub fn assess(art: Source, preview: Picture) -> Damage {
  require preview.width == art.picture.width, preview.height == art.picture.height

  var damage = Damage { map: preview, changed_cells: 0, changed_pixels: 0, broken_pixels: 0 }
  for index, is_protected in art.is_protected {
    broken = broken_spots(art, preview, index)
    var changed = 0
    for spot in 0..64 {
      pixel = pixel_of(art, index, spot)
      (painted, drawn) = (art.picture.pixels[pixel], preview.pixels[pixel])
      is_broken = painted != drawn and tile.has_ink(broken, spot)
      changed += Int(painted != drawn)
      damage.broken_pixels += Int(is_broken)
      damage.map.pixels[pixel] = if is_broken {
        broken_color
      } else if painted != drawn {
        heat(painted, drawn)
      } else {
        backdrop(painted, is_protected)
      }
    }

    damage.changed_pixels += changed
    damage.changed_cells += Int(changed > 0)
  }

  damage
}

fn broken_spots(art: Source, preview: Picture, index: Int) -> Tile {
  var broken: Tile = 0
  (left, top) = cell.corner_of(art, index)
  for crossing in lines.crossings_at(art.picture, left, top) {
    own = error_at(art, preview, pixel_of(art, index, crossing.spot))
    other = error_at(art, preview, pixel_of(art, index + crossing.cells_away, crossing.across))
    if crossing.is_broken(own, other) { broken |= tile.bit_for(crossing.spot) }
  }

  broken
}

fn error_at(art: Source, preview: Picture, pixel: Int) -> Shade {
  Shade.of(preview.pixels[pixel]).minus(Shade.of(art.picture.pixels[pixel]))
}

fn heat(painted: Color, drawn: Color) -> Color {
  level =
    (Shade.of(painted).squared_distance(Shade.of(drawn)).sqrt() * 600.0).to_int_clamped(0, 450)
  Color { red: u8(min(60 + level, 255)), green: u8(max(level - 195, 0)), blue: 0 }
}

fn backdrop(painted: Color, is_protected: Bool) -> Color {
  level = u8((3 * Int(painted.red) + 6 * Int(painted.green) + Int(painted.blue)) / 25)
  Color { red: level, green: if is_protected { level + 70 } else { level }, blue: level }
}

fn pixel_of(art: Source, index: Int, spot: tile.Spot) -> Int {
  (left, top) = cell.corner_of(art, index)
  (top + spot / 8) * art.picture.width + left + spot % 8
}
