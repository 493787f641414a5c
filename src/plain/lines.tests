import ../array
import ../picture { Picture }
import ../shade { Shade }
import ../tile { side }

pub data Crossing { spot: u8, across: u8, cells_away: i32, contrast: F32 }

pub fn Crossing.is_broken(self, own_error: Shade, neighbor_error: Shade) -> Bool {
  own_error.squared_distance(neighbor_error) > @contrast / 4.0
}

pub const stub_share: F32 = 0.5

pub const edge_spots =
  List.filled_by(64, spot => spot).filter(spot => spot % side is 0 | 7 or spot / side is 0 | 7)

const least_contrast: F32 = 0.02

data Edge { start: (Int, Int), along: (Int, Int), outward: (Int, Int) }

const edges = [
  Edge { start: (0, 0), along: (1, 0), outward: (0, -1) },
  Edge { start: (0, 7), along: (1, 0), outward: (0, 1) },
  Edge { start: (0, 0), along: (0, 1), outward: (-1, 0) },
  Edge { start: (7, 0), along: (0, 1), outward: (1, 0) },
]

const margin = 2

type Strip = [Shade; side + 2 * margin]

pub fn crossings_at(art: Picture, left: Int, top: Int) -> List<Crossing> {
  var crossings = List<Crossing>()
  for edge in edges {
    (x, y) = (left + edge.start.0, top + edge.start.1)
    (out_x, out_y) = (x + edge.outward.0, y + edge.outward.1)
    if not (0 <= out_x < art.width and 0 <= out_y < art.height) { continue }
    inside = strip_at(art, x, y, edge.along)
    outside = strip_at(art, out_x, out_y, edge.along)
    (dx, dy) = edge.along
    for k in 0..side {
      contrast = line_contrast(inside, margin + k)
      if contrast < least_contrast { continue }
      shift = find_continuation(inside[margin + k], contrast, outside, margin + k) else continue
      (next_x, next_y) = step_along(art, out_x, out_y, edge.along, k + shift)
      crossings.push(Crossing {
        spot: u8(tile.spot_at(x + k * dx, y + k * dy)),
        across: u8(tile.spot_at(next_x, next_y)),
        cells_away: i32(
          (next_y - top).floor_div(side) * (art.width / side) + (next_x - left).floor_div(side)
        ),
        contrast,
      })
    }
  }

  crossings
}

fn strip_at(art: Picture, x: Int, y: Int, along: (Int, Int)) -> Strip {
  array.filled_by(i => {
    (strip_x, strip_y) = step_along(art, x, y, along, i - margin)
    Shade.of(art.at(strip_x, strip_y))
  })
}

fn step_along(art: Picture, x: Int, y: Int, along: (Int, Int), steps: Int) -> (Int, Int) {
  (reflect(x + steps * along.0, art.width), reflect(y + steps * along.1, art.height))
}

fn reflect(at: Int, length: Int) -> Int {
  if at < length { at.abs() } else { 2 * (length - 1) - at }
}

fn line_contrast(strip: Strip, at: Int) -> F32 {
  var strongest = F32(0)
  for step in [-1, 1] {
    contrast = strip[at].squared_distance(strip[at + step])
    alternates = is_alike(strip[at], strip[at + 2 * step], contrast)
      and is_alike(strip[at - step], strip[at + step], contrast)
    if not alternates { strongest = max(strongest, contrast) }
  }

  strongest
}

fn find_continuation(line: Shade, contrast: F32, outside: Strip, at: Int) -> Int? {
  for shift in [0, -1, 1] {
    next = at + shift
    stands_out = [-1, 1].any(step => not is_alike(outside[next], outside[next + step], contrast))
    if stands_out and is_alike(line, outside[next], contrast) { return shift }
  }

  none
}

fn is_alike(a: Shade, b: Shade, contrast: F32) -> Bool { a.squared_distance(b) <= contrast / 4.0 }
