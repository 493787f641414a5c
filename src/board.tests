import ./picture { Color }
import ./samples { album_of, sketchy_source }

test "cells share a slot just if they're one kind, on one color of square, and no line leaves them" (
  colors: [Color; 4],
  seed: u16,
) {
  art = sketchy_source(colors, seed)
  cells = album_of([art, art])
  dealt = Slots.of(cells)
  is_odd = List.filled_by(24, i => (i % 4 + i % 12 / 4) % 2 == 1)
  for i in 0..24 {
    expect (dealt.slot_of[i] >= dealt.first_odd) == is_odd[i]
    is_alone = cells.cell(i).is_flat() or cells.cell(i).crossings == lines.Crossings {}
    for j in 0..i {
      expect (dealt.slot_of[i] == dealt.slot_of[j])
        == (is_alone and cells.kind_of[i] == cells.kind_of[j] and is_odd[i] == is_odd[j])
    }
  }
}
