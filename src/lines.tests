import ./picture { black, gray, white }
import ./plain/lines as plain_lines

// Returns the spot, the spot across and the cells between, for each of a cell's crossings.
fn crossings_of(art: Picture, index: Int) -> List<(u8, u8, i32)> {
  var listed = List<(u8, u8, i32)>()
  crossings_in(art)[index].each((_, crossing) => {
    listed.push((crossing.spot, crossing.across, i32(crossing.cells_away(art.width / side))))
  })

  listed
}

fn first_cells_crossings(is_lit: fn(Int, Int) -> Bool, ink: Color = white) -> List<(u8, u8, i32)> {
  art = picture.paint(16, 16, (x, y) => if is_lit(x, y) { ink } else { black })
  crossings_of(art, 0)
}

test "a straight line crosses, along with the pixels on each side of it" {
  expect first_cells_crossings((_, y) => y == 3) == [(23, 16, 1), (31, 24, 1), (39, 32, 1)]
  expect first_cells_crossings((x, _) => x == 3) == [(58, 2, 2), (59, 3, 2), (60, 4, 2)]
}

test "a slanted line is followed, even through a corner" {
  expect first_cells_crossings((x, y) => x == y + 3).has((39, 40, 1))
  expect first_cells_crossings((x, y) => x == y).has((63, 0, 3))
  expect first_cells_crossings((x, y) => y == if x < 4 { 7 } else { 8 }).has((59, 4, 2))
}

test "dithers, faint lines and lines that end at the edge don't cross" {
  expect first_cells_crossings((x, y) => (x + y) % 2 == 0).is_empty()
  expect first_cells_crossings((_, y) => y == 3, gray(20)).is_empty()
  expect first_cells_crossings((x, y) => y == 3 and x < 8).is_empty()
}

test "every crossing leads to a touching pixel of another cell" (
  colors: [Color; 3],
  bits: [u64; 6],
) {
  art = picture.paint(
    24,
    16,
    (x, y) => colors[Int(bits[(x + y) % 6].rotate_left((x * 7 + y * 24) % 64) % 3)],
  )
  for index in 0..6 {
    for (spot, across, cells_away) in crossings_of(art, index) {
      other = index + cells_away
      expect 0 <= other < 6 and other != index
      expect (other % 3 * 8 + across % 8 - index % 3 * 8 - spot % 8).abs() <= 1
      expect (other / 3 * 8 + across / 8 - index / 3 * 8 - spot / 8).abs() <= 1
    }
  }
}

test "it finds the plain version's crossings" (
  colors: [Color; 3],
  bits: [u64; 5],
  shape: (u8, u8),
) {
  (columns, rows) = (1 + shape.0 % 3, 1 + shape.1 % 3)
  art = picture.paint(8 * columns, 8 * rows, (x, y) => {
    colors[Int(bits[(x + y) % 5].rotate_left((x * 7 + y * 24) % 64) % 3)]
  })

  for index in 0..columns * rows {
    plain = plain_lines.crossings_at(art, index % columns * 8, index / columns * 8)
    expect crossings_of(art, index) == plain.map(one => (one.spot, one.across, one.cells_away))
  }
}
