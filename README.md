# tilesqueeze

Fits a demo's pictures into one shared set of at most 256 tiles. A tile is 8x8 pixels, and each cell
of a screen shows one in two colors of its own, flipped either way or both.

    stet build -o tmp/tilesqueeze
    tmp/tilesqueeze pack demo/title.png --protect demo/title-mask.png demo/wires.png demo/spheres.png -o tmp/demo
    tmp/tilesqueeze draw tmp/demo/tiles.bin tmp/demo/title.map -o tmp/title.png

`pack` takes PNG files whose sides are multiples of 8, and prints how much each one changed. `draw`
shows a map as the machine would. The demo's pictures were made by demo/paint.py.

| Option of `pack` | |
|-|-|
| `-o, --out FOLDER` | Where to write. |
| `-p, --protect MASK` | Keeps cells of the picture before it exact. A mask is a PNG of the same size, and one mark protects its whole cell. If the mask has any transparency, a mark is any pixel that isn't fully transparent. Otherwise it's any that isn't black. |
| `-t, --tiles N` | The budget, from 1 to 256, which is the default. |
| `--line-weight N` | How hard to avoid breaking lines at tile edges, from 0 to 1000. The default is 100. |

It exits with 1 if the protected cells can't be kept, because one has more than two colors or they
need more tiles than the budget. It exits with 2 for a bad option or input, and 3 if it can't write.

## What it writes
| File | |
|-|-|
| tiles.bin | Eight bytes for each tile, top row first. The highest bit is the leftmost pixel, and a set bit is ink. |
| tiles.png | The tiles, 16 to a row. |
| NAME.map | `TMAP`, and then the columns, the rows and the CRC-32 of tiles.bin, as big-endian 32-bit numbers. Then eight bytes for each cell, in rows: the tile's number, its flips (1 for left to right, plus 2 for top to bottom), the paper's RGB and the ink's RGB. |
| NAME.preview.png | What the machine shows. |
| NAME.damage.png | Unchanged pixels are gray, or green in a protected cell. Changed ones run from dark red (slightly) to yellow (completely), and are cyan where they break a line at a tile's edge. |

## How it works
1. Each cell gets two colors and a pattern (src/cell.stet), and cells that are alike are stored once
   (src/album.stet). Patterns that differ only by flips or swapped colors share a tile. If those fit
   the budget, that's all.
2. Every pattern is compared with every other (src/rivals.stet): first by a sketch of four bytes
   (src/sketch.stet), and then, if it could still win, in all eight poses at once (src/search.stet).
   The least noticeable differences are merged, and that's repeated until the tiles fit
   (src/merge.stet). Errors count for more in clumps (src/demand.stet), in sparse or bold cells, and
   where a line crosses a tile's edge (src/lines.stet).
3. Cells and tiles are then fitted to each other for a few rounds, and lines move to meet their
   neighbors (src/layout.stet). A round only revisits the cells that a change could affect
   (src/turn.stet).

src/plain/ has the same method written plainly, without the vectors and the shortcuts. It's the
easier one to read, and the tests require the same answers from both.

The time grows with the square of the number of different patterns. These are for 320x200 screens on
four cores:

| Job | Patterns | With AVX-512 | AVX2 alone | Memory |
|-|-|-|-|-|
| A whole demo of 600 screens (slow/whole_demo.py) | 103,000 | 1.4 s | 2.5 s | 90 MB |
| 100 screens of pure noise | 100,000 | 2.5 s | 6.5 s | 75 MB |
| 500 of them (slow/largest.py) | 500,000 | 55 s | | 320 MB |

## What's proved, checked and tested
**Proved:**
- The squeezer never returns more tiles than the budget, and encoding them takes eight bytes each.
  That the command passes on your `--tiles` is only tested.
- No tile set or map, however damaged, can crash the code that decodes it, and a map that's accepted
  names only tiles that exist.
- A map's eight bytes for a cell read back as the same tile, flips and colors. Whole files are only
  tested.
- Flipping a tile moves each pixel to its mirror position.
- The one step of the search that's written differently for processors without AVX-512 gives the same
  sums.

**Checked on every run,** before anything is written: each protected cell is drawn exactly as it was
painted. Finding those cells from a mask, and copying their pixels out of the picture, are only
tested.

**Only tested:**
- Pictures that fit come through unchanged, and a job is only refused if its protected cells can't be
  kept.
- Drawing a written map gives its preview. Previews are drawn from the bytes that are written, and
  test/rules.py compares them with a separate renderer's.
- The damage map marks exactly the pixels that changed, and inputs are never overwritten.
- The fast code gives exactly the plain version's colors, tiles, placements and damage maps. In
  particular, a sketch never rules out the best tile.
- The search finds the cheapest tile, to within its 8-bit rounding.
- Reading PNG files, and how good the pictures look. The merging is greedy, so the set may not be the
  best possible.
