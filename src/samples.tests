// Pictures for the tests.
import random
import ./picture { Color, Picture, black, white }
import ./png
import ./source { Source }
import ./tile { Tile, has_ink }

// A cell that the machine could draw.
pub data Stamp { pattern: Tile, paper: Color = black, ink: Color = white }

pub fn picture_of(stamps: [Stamp], columns: Int) -> Picture {
  picture.paint(8 * columns, 8 * (stamps.size / columns), (x, y) => {
    stamp = stamps[y / 8 * columns + x / 8]
    if has_ink(stamp.pattern, y % 8 * 8 + x % 8) { stamp.ink } else { stamp.paper }
  })
}

// Returns one row of cells, in white on black.
pub fn strip_of(patterns: [Tile]) -> Picture {
  picture_of(patterns.map(pattern => Stamp { pattern }), patterns.size)
}

pub fn random_patterns(count: Size, seed: Int = 1) -> List<Tile> {
  var rng = random.new(seed)
  List.filled_by(count, _ => rng.next())
}

pub fn opaque(art: Picture) -> png.Image {
  png.Image { picture: art, opacity: List.filled(art.pixels.size, u8(255)) }
}

// `protected` has the numbers of the cells to protect.
pub fn source_of(art: Picture, protected: [Int] = []) -> Source {
  Source { picture: art, is_protected: List.filled_by(art.pixels.size / 64, i => protected.has(i)) }
}
