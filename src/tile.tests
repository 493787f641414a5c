const letter_f: Tile = 0xF080_E080_8000_0000

expect has_ink(letter_f, 0) and has_ink(letter_f, 3) and not has_ink(letter_f, 4)
expect Flip { horizontal: true }.apply(letter_f) == 0x0F01_0701_0100_0000
expect Flip { vertical: true }.apply(letter_f) == 0x0000_0080_80E0_80F0
expect Set.of(poses.map(pose => pose.apply(letter_f))).size == 8

test "a pattern can be drawn from its canonical tile" (pattern: Tile) {
  expect find_pose(canonical(pattern), pattern) is not none
}

test "a quarter turn isn't a pose" {
  top_row: Tile = 0xFF00_0000_0000_0000
  left_column: Tile = 0x8080_8080_8080_8080
  expect find_pose(top_row, left_column) is none
  expect canonical(top_row) != canonical(left_column)
}

test "patterns that one tile can draw are never counted as two" (tile: Tile, pose: Pose) {
  expect canonical(pose.apply(tile)) == canonical(tile)
}
