import ./picture { gray }
import ./samples { album_of, sketchy_source, source_of, strip_of }

test "pictures and their marks come back out as they went in" (
  colors: [Color; 4],
  seeds: [u8; 3],
  protected: u8,
) {
  sources = seeds.map(seed => source_of(sketchy_source(colors, seed % 4).picture, [protected % 12]))
  all = album_of(sources)
  expect List.filled_by(all.pages.size, number => all.source(number)) == sources
  for i, page in all.pages {
    expect all.crossings(page) == lines.crossings_in(sources[i].picture)
  }
}

test "cells are one kind if they have the same pixels, lines and protection" {
  (dot, line): (tile.Tile, tile.Tile) = (tile.bit_for(27), 0xFF << 32)
  art = source_of(strip_of([dot, dot, dot, line, line]), [2])
  expect album_of([art, art]).kind_of == [0, 0, 1, 2, 3, 0, 0, 1, 2, 3]
}

test "cells that only have the same hash are kept apart" {
  // The ramps have the same first two colors, and differ in their last pixel.
  art = source_of(picture.paint(16, 8, (x, y) => gray(u8(x % 8 + Int(x == 15 and y == 7)))))
  var cutting = Cutting.of(art), binder = Binder.new()
  for edit entry in cutting.cells { entry.1 = 7 }
  binder.add(cutting)
  all = binder.finish()
  expect all.source(0) == art
}

test "stored pixels go on to a second shelf" {
  var shelves = Shelves {}
  for i in 0..=shelf_size { expect shelves.add([Color.of_packed(u32(i)); 64]) == i }
  for i in [0, shelf_size - 1, shelf_size] { expect shelves.get(u32(i))[63].packed() == i }
}

test "the cache gives each kind's demand in the colors that were asked for" (
  colors: [Color; 4],
  asked: List<(u8, Bool, Bool)>,
) {
  all = album_of([sketchy_source(colors, 1)])
  var cache = DemandCache.new(all, 0.2)
  for (choice, is_other_paper, is_other_ink) in asked {
    kind = all.kind_of[choice % 3]
    (paper, ink) = (colors[Int(is_other_paper)], colors[2 + Int(is_other_ink)])
    expect cache.get(all, kind, paper, ink) == all.demand(kind, paper, ink, 0.2)
  }
}
