import ./picture { Color, black, gray, white }

// Returns the spot, the spot across and the cells between, for the first cell of four.
fn first_cells_crossings(is_lit: fn(Int, Int) -> Bool, ink: Color = white) -> List<(u8, u8, i32)> {
  art = picture.paint(16, 16, (x, y) => if is_lit(x, y) { ink } else { black })
  crossings_at(art, 0, 0).map(crossing => (crossing.spot, crossing.across, crossing.cells_away))
}

test "a straight line crosses, along with the pixels on each side of it" {
  expect first_cells_crossings((_, y) => y == 3) == [(23, 16, 1), (31, 24, 1), (39, 32, 1)]
  expect first_cells_crossings((x, _) => x == 3) == [(58, 2, 2), (59, 3, 2), (60, 4, 2)]
}

test "a slanted line is followed, even through a corner" {
  expect first_cells_crossings((x, y) => x == y + 3).has((39, 40, 1))
  expect first_cells_crossings((x, y) => x == y).has((63, 0, 3))
  expect first_cells_crossings((x, y) => y == if x < 4 { 7 } else { 8 }).has((59, 4, 2))
}

test "dithers, faint lines and lines that end at the edge don't cross" {
  expect first_cells_crossings((x, y) => (x + y) % 2 == 0).is_empty()
  expect first_cells_crossings((_, y) => y == 3, gray(20)).is_empty()
  expect first_cells_crossings((x, y) => y == 3 and x < 8).is_empty()
}

test "every crossing leads to a touching pixel of another cell" (
  colors: [Color; 3],
  bits: [u64; 6],
) {
  art = picture.paint(
    24,
    16,
    (x, y) => colors[Int(bits[(x + y) % 6].rotate_left((x * 7 + y * 24) % 64) % 3)],
  )
  for index in 0..6 {
    for crossing in crossings_at(art, index % 3 * 8, index / 3 * 8) {
      other = index + crossing.cells_away
      expect 0 <= other < 6 and other != index
      expect (other % 3 * 8 + crossing.across % 8 - index % 3 * 8 - crossing.spot % 8).abs() <= 1
      expect (other / 3 * 8 + crossing.across / 8 - index / 3 * 8 - crossing.spot / 8).abs() <= 1
    }
  }
}
