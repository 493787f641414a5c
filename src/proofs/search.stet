// Where the search keeps each number in its vectors, and why they add up to the right sums.

part of search

spec fn half_of(word: u64, half: Int) -> u32 {
  if half == 0 { u32.wrap(word) } else { u32.wrap(word >> 32) }
}

pub spec fn unsigned_byte(word: u32, x: Part) -> Int { u8.wrap(word >> (8 * x)) }

pub spec fn signed_byte(word: u32, x: Part) -> Int { i8.wrap(word >> (8 * x)) }

pub spec fn products(unsigned: u32, signed: u32) -> Int {
  unsigned_byte(unsigned, 0) * signed_byte(signed, 0)
    + unsigned_byte(unsigned, 1) * signed_byte(signed, 1)
    + unsigned_byte(unsigned, 2) * signed_byte(signed, 2)
    + unsigned_byte(unsigned, 3) * signed_byte(signed, 3)
}

spec fn have_added(
  sums: [i32; lanes],
  before: [i32; lanes],
  row: [u32; lanes],
  signed: [u32; lanes],
) -> Bool {
  every k in 0..lanes {
    sums[k] == before[k] +% i32(products(row[k] & 0x0707_0707, signed[k]))
  }
}

spec fn word_in(words: [u64; 8], part: Part, y: Part) -> u32 {
  half_of(words[part / 2 * 4 + y], part % 2)
}

spec fn level_in(words: [u64; 8], part: Part, i: Place) -> Int {
  signed_byte(word_in(words, part, i / 4), i % 4)
}

spec fn row_level(words: [u64; 8], part: Part, y: Part) -> Int {
  level_in(words, part, 4 * y)
    + level_in(words, part, 4 * y + 1)
    + level_in(words, part, 4 * y + 2)
    + level_in(words, part, 4 * y + 3)
}

spec fn total_level(words: [u64; 8], part: Part) -> Int {
  row_level(words, part, 0)
    + row_level(words, part, 1)
    + row_level(words, part, 2)
    + row_level(words, part, 3)
}

// The word has one row of a part of the tile's fold, with `offset` added to each byte.
spec fn is_folded_row(word: u32, pattern: Tile, part: Part, y: Part) -> Bool {
  every x in 0..4 {
    unsigned_byte(word, x) == half_fold(pattern, part, 4 * y + x) + 2
  }
}

// The tile that a lane of a row works on.
spec fn member_at(row: Place, lane: Place) -> Place { lane / 4 * 4 + row % 2 * 2 + lane % 4 / 2 }

pub spec fn are_folded(rows: Rows, tiles: [Tile; lanes]) -> Bool {
  every row in 0..16 {
    every k in 0..lanes {
      is_folded_row(rows[row][k], tiles[member_at(row, k)], row / 8 * 2 + k % 2, row % 8 / 2)
    }
  }
}

proof fn row_is_folded(pattern: Tile, y: Part) {
  spec parts = fold_row(u32(pattern >> 32), u32.wrap(pattern), y)
  claim is_folded_row(parts.0, pattern, 0, y)
  claim is_folded_row(parts.1, pattern, 1, y)
  claim is_folded_row(parts.2, pattern, 2, y)
  claim is_folded_row(parts.3, pattern, 3, y)
}

// A lane's sum before it has added row y. The later rows' corrections are already in it.
spec fn Query.sum_before(self, pattern: Tile, part: Part, y: Int) -> Int {
  claim result.abs() <= 4096

  (if y > 0 { @row_with(pattern, part, 0) } else { -2 * row_level(@words, part, 0) })
    + (if y > 1 { @row_with(pattern, part, 1) } else { -2 * row_level(@words, part, 1) })
    + (if y > 2 { @row_with(pattern, part, 2) } else { -2 * row_level(@words, part, 2) })
    + (if y > 3 { @row_with(pattern, part, 3) } else { -2 * row_level(@words, part, 3) })
}

proof fn row_adds_up(query: Query, word: u32, pattern: Tile, part: Part, y: Part) {
  require is_folded_row(word, pattern, part, y)
  claim query.sum_before(pattern, part, y + 1)
    == query.sum_before(pattern, part, y)
      + products(word & 0x0707_0707, word_in(query.words, part, y))

  prove unsigned_byte(word, 0) <= 4
    and unsigned_byte(word, 1) <= 4
    and unsigned_byte(word, 2) <= 4
    and unsigned_byte(word, 3) <= 4
  prove (word & 0x0707_0707) == word

  prove products(word, word_in(query.words, part, y))
    == query.row_with(pattern, part, y) + 2 * row_level(query.words, part, y)
}

proof fn rows_add_up(query: Query, rows: Rows, pair: Int, y: Part) {
  require 0 <= pair < 2
  claim every tiles: [Tile; lanes] {
    every half in 0..2 {
      every k in 0..lanes {
        (pattern, part) = (tiles[member_at(half, k)], 2 * pair + k % 2)
        if are_folded(rows, tiles) {
          query.sum_before(pattern, part, y + 1)
            == query.sum_before(pattern, part, y) + products(
              rows[8 * pair + 2 * y + half][k] & 0x0707_0707,
              word_in(query.words, part, y),
            )
        }
      }
    }
  } by {
    row_adds_up(
      query,
      rows[8 * pair + 2 * y + half][k],
      tiles[member_at(half, k)],
      2 * pair + k % 2,
      y,
    )
  }
}

spec fn best_of(a: Int, b: Int, c: Int, d: Int) -> Int {
  max((a + b).abs() + (c + d).abs(), (a - b).abs() + (c - d).abs())
}

pub spec fn signed(n: Int, pose: Pose, part: Part) -> Int {
  is_negated = pose.is_inverted
    != ((pose.flip.horizontal and part % 2 == 1) != (pose.flip.vertical and part >= 2))
  if is_negated { -n } else { n }
}

proof fn posing_moves_ink(pattern: Tile, pose: Pose, x: Int, y: Int) {
  require 0 <= x < 8, 0 <= y < 8

  spec ink = ink_at(
    pattern,
    if pose.flip.horizontal { 7 - x } else { x },
    if pose.flip.vertical { 7 - y } else { y },
  )
  claim ink_at(pose.apply(pattern), x, y) == if pose.is_inverted { 1 - ink } else { ink }

  flipped = pose.flip.apply(pattern)
  prove every spot in 0..64 { tile.has_ink(~flipped, spot) != tile.has_ink(flipped, spot) } by bits
}

pub proof fn posing_signs_a_number(pattern: Tile, pose: Pose, part: Part, i: Place) {
  claim half_fold(pose.apply(pattern), part, i) == signed(half_fold(pattern, part, i), pose, part)

  posing_moves_ink(pattern, pose, i % 4, i / 4)
  posing_moves_ink(pattern, pose, 7 - i % 4, i / 4)
  posing_moves_ink(pattern, pose, i % 4, 7 - i / 4)
  posing_moves_ink(pattern, pose, 7 - i % 4, 7 - i / 4)
}

proof fn posing_signs_a_row(query: Query, pattern: Tile, pose: Pose, part: Part, y: Part) {
  claim query.row_with(pose.apply(pattern), part, y)
    == signed(query.row_with(pattern, part, y), pose, part)

  posing_signs_a_number(pattern, pose, part, 4 * y)
  posing_signs_a_number(pattern, pose, part, 4 * y + 1)
  posing_signs_a_number(pattern, pose, part, 4 * y + 2)
  posing_signs_a_number(pattern, pose, part, 4 * y + 3)
}

proof fn posing_changes_signs(query: Query, pattern: Tile, pose: Pose) {
  claim every part in 0..4 {
    query.part_with(pose.apply(pattern), part) == signed(query.part_with(pattern, part), pose, part)
  } by {
    posing_signs_a_row(query, pattern, pose, part, 0)
    posing_signs_a_row(query, pattern, pose, part, 1)
    posing_signs_a_row(query, pattern, pose, part, 2)
    posing_signs_a_row(query, pattern, pose, part, 3)
  }
}
