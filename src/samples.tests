// Pictures for the tests.
import random
import ./array
import ./demand { Demand }
import ./plain/demand as plain_demand
import ./shade { Shade }
import ./picture { Color, Picture, black, white }
import ./png
import ./source { Source }
import ./tile { Tile, has_ink }

// A cell that the machine could draw.
pub data Stamp { pattern: Tile, paper: Color = black, ink: Color = white }

pub fn picture_of(stamps: [Stamp], columns: Int) -> Picture {
  picture.paint(8 * columns, 8 * (stamps.size / columns), (x, y) => {
    stamp = stamps[y / 8 * columns + x / 8]
    if has_ink(stamp.pattern, y % 8 * 8 + x % 8) { stamp.ink } else { stamp.paper }
  })
}

// Returns one row of cells, in white on black.
pub fn strip_of(patterns: [Tile]) -> Picture {
  picture_of(patterns.map(pattern => Stamp { pattern }), patterns.size)
}

pub fn random_patterns(count: Size, seed: Int = 1) -> List<Tile> {
  var rng = random.new(seed)
  List.filled_by(count, _ => rng.next())
}

pub fn opaque(art: Picture) -> png.Image {
  png.Image { picture: art, opacity: List.filled(art.pixels.size, u8(255)) }
}

// `protected` has the numbers of the cells to protect.
pub fn source_of(art: Picture, protected: [Int] = []) -> Source {
  Source { picture: art, is_protected: List.filled_by(art.pixels.size / 64, i => protected.has(i)) }
}

// The demand of a pattern in white on black.
pub fn demand_for(pattern: Tile) -> Demand {
  pixels: [Color; 64] = array.filled_by(spot => if has_ink(pattern, spot) { white } else { black })
  Demand.of(pixels, Shade.of(black), Shade.of(white))
}

pub fn plain_demand_of(wanted: Demand) -> plain_demand.Demand {
  plain_demand.Demand { weight: wanted.weight, pull: wanted.pull }
}
