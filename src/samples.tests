// Pictures for the tests.
import random
import ./album { Album, Binder, Cutting }
import ./array
import ./demand { Demand }
import ./plain/demand as plain_demand
import ./shade { Shade }
import ./picture { Color, Picture, black, white }
import ./png
import ./source { Source }
import ./tile { Tile, has_ink }

// A cell that the machine could draw.
pub data Stamp { pattern: Tile, paper: Color = black, ink: Color = white }

pub fn picture_of(stamps: [Stamp], columns: Int) -> Picture {
  picture.paint(8 * columns, 8 * (stamps.size / columns), (x, y) => {
    stamp = stamps[y / 8 * columns + x / 8]
    if has_ink(stamp.pattern, y % 8 * 8 + x % 8) { stamp.ink } else { stamp.paper }
  })
}

// Returns one row of cells, in white on black.
pub fn strip_of(patterns: [Tile]) -> Picture {
  picture_of(patterns.map(pattern => Stamp { pattern }), patterns.size)
}

pub fn random_patterns(count: Size, seed: Int = 1) -> List<Tile> {
  var rng = random.new(seed)
  List.filled_by(count, _ => rng.next())
}

pub fn opaque(art: Picture) -> png.Image {
  png.Image { picture: art, opacity: List.filled(art.pixels.size, u8(255)) }
}

// `protected` has the numbers of the cells to protect.
pub fn source_of(art: Picture, protected: [Int] = []) -> Source {
  Source { picture: art, is_protected: List.filled_by(art.pixels.size / 64, i => protected.has(i)) }
}

pub fn album_of(sources: [Source]) -> Album {
  var binder = Binder.new()
  for art in sources { binder.add(Cutting.of(art)) }
  binder.finish()
}

// The demand of a pattern in white on black.
pub fn demand_for(pattern: Tile) -> Demand {
  pixels: [Color; 64] = array.filled_by(spot => if has_ink(pattern, spot) { white } else { black })
  Demand.of(pixels, Shade.of(black), Shade.of(white))
}

pub fn plain_demand_of(wanted: Demand) -> plain_demand.Demand {
  plain_demand.Demand { weight: wanted.weight, pull: wanted.pull }
}

// Returns four cells by three, which repeat a few motifs: lines that run on into the next cell,
// dithers, flat ground and noise. A few cells also have a stray pixel.
pub fn sketchy_source(colors: [Color; 4], seed: Int) -> Source {
  var rng = random.new(seed)
  lines: [Tile; 4] = [0xFF << 24, 0x0F_F000_0000, 0x1010_1010_1010_1010, 0x8040_2010_0804_0201]
  all = lines.list() + [0xAA55_AA55_AA55_AA55, 0, rng.next()]
  motifs = List.filled_by(4, _ => all[rng.below(all.size)])
  stamps = List.filled_by(12, _ => {
    Stamp { pattern: motifs[rng.below(4)], paper: colors[0], ink: colors[1 + rng.below(4) / 3] }
  })

  var art = picture_of(stamps, 4)
  for _ in 0..rng.below(12) {
    art.pixels[rng.below(art.pixels.size)] = colors[rng.below(4)]
  }

  source_of(art)
}

const title_png: [u8] = embed "../demo/title.png"
const wires_png: [u8] = embed "../demo/wires.png"
const spheres_png: [u8] = embed "../demo/spheres.png"

pub fn demo_pictures() -> List<Picture> {
  [title_png, wires_png, spheres_png].map(file => png.decode(file).picture)
}
