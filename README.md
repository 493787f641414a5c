# tilesqueeze

Fits a demo's pictures into one shared set of at most 256 tiles. A tile is 8x8 pixels, and each cell
of a screen shows one in two colors of its own, flipped either way or both.

    stet build -o tmp/tilesqueeze
    tmp/tilesqueeze pack demo/title.png --protect demo/title-mask.png demo/wires.png demo/spheres.png -o tmp/demo
    tmp/tilesqueeze draw tmp/demo/tiles.bin tmp/demo/title.map -o tmp/title.png

`pack` takes PNG files whose sides are multiples of 8, and prints how much each one changed. `draw`
shows a map as the machine would. The demo's pictures were made by demo/paint.py.

| Option of `pack` | |
|-|-|
| `-o, --out FOLDER` | Where to write. |
| `-p, --protect MASK` | Keeps cells of the picture before it exact. A mask is a PNG of the same size, and one mark protects its whole cell. If the mask has any transparency, a mark is any pixel that isn't fully transparent. Otherwise it's any that isn't black. |
| `-t, --tiles N` | The budget, from 1 to 256, which is the default. |
| `--line-weight N` | How hard to avoid breaking lines at tile edges, from 0 to 1000. The default is 100. |

It exits with 1 if the protected cells can't be kept, because one has more than two colors or they
need more tiles than the budget. It exits with 2 for a bad option or input, and 3 if it can't write.

## What it writes
| File | |
|-|-|
| tiles.bin | Eight bytes for each tile, top row first. The highest bit is the leftmost pixel, and a set bit is ink. |
| tiles.png | The tiles, 16 to a row. |
| NAME.map | `TMAP`, and then the columns, the rows and the CRC-32 of tiles.bin, as big-endian 32-bit numbers. Then eight bytes for each cell, in rows: the tile's number, its flips (1 for left to right, plus 2 for top to bottom), the paper's RGB and the ink's RGB. |
| NAME.preview.png | What the machine shows. |
| NAME.damage.png | Unchanged pixels are gray, or green in a protected cell. Changed ones run from dark red (slightly) to yellow (completely), and are cyan where they break a line at a tile's edge. |

## How it works
1. Each cell gets two colors and a pattern (src/cell.stet), and cells that are alike are stored once
   (src/album.stet). Patterns that differ only by flips or swapped colors share a tile. If those fit
   the budget, that's all.
2. Every pattern is compared with every other (src/rivals.stet): first by a sketch of four bytes
   (src/sketch.stet), and then, if it could still win, in all eight poses at once (src/search.stet).
   The least noticeable differences are merged, and that's repeated until the tiles fit
   (src/merge.stet). Errors count for more in clumps (src/demand.stet), in sparse or bold cells, and
   where a line crosses a tile's edge (src/lines.stet).
3. Cells and tiles are then fitted to each other for a few rounds, and lines move to meet their
   neighbors (src/layout.stet). A round only revisits the cells that a change could affect
   (src/turn.stet).

src/plain/ has the same method written plainly, without the vectors and the shortcuts. It's the
easier one to read, and the tests require the same answers from both.

The time grows with the square of the number of different patterns. These are for 320x200 screens on
four cores:

| Job | Patterns | With AVX-512 | AVX2 alone | Memory |
|-|-|-|-|-|
| A whole demo of 600 screens (slow/whole_demo.py) | 103,000 | 1.4 s | 2.5 s | 90 MB |
| 100 screens of pure noise | 100,000 | 2.5 s | 6.5 s | 75 MB |
| 500 of them (slow/largest.py) | 500,000 | 55 s | | 320 MB |

## What's proved, checked and tested
The proofs start at the pixels that the PNG reader returns. They end at the bytes of tiles.bin and the
maps, and at the pictures that are handed to the PNG writer. They cover every run that finishes.

**The brief's promises are proved** (`squeeze` in src/squeeze.stet, in the words of src/rules.stet):
- The set never has more tiles than `--tiles`.
- The machine shows every pixel of a protected cell as it was painted.
- A job is only refused for its protected cells if no tile set within the budget could draw them. A
  refused job writes nothing.
- Pictures that some tile set within the budget could draw come through unchanged.
- The tile file and each whole map have the layouts above, and read back as they were written. A
  preview is what the machine shows for those, pixel for pixel. That a map's checksum is the standard
  CRC-32 is only tested.
- The damage map marks exactly the pixels that differ from your picture, and the others are green just
  in protected cells. Its count of changed pixels is right.

**So is what they rest on:**
- Each picture gets the masks that follow it, and a cell is protected exactly if one of them has a mark
  in it.
- Pictures and marks come out of the album as they went in. A cell of two colors is cut exactly, and
  all the poses of a pattern count as one tile.

**Proved of the files that it reads:**
- No PNG file, however damaged, can crash the reader or make it loop forever. One that holds a huge
  picture can still use up the memory.
- The reader undoes a row's filter as the standard says, and its shortcuts for whole rows give what
  reading each pixel would. The rows that the writer compresses have the picture's pixels.
- No tile set or map can crash the code that decodes it, and a map that's accepted names only tiles
  that exist.

**Proved of the search,** given a demand that has been rounded to 8 bits, and each tile's energy:
- The vector code gives each tile's cost in the best of its eight poses, as exact sums would, with or
  without AVX-512. So its wrapping operators and clamps lose nothing.
- Neither a sketch nor the second comparison rules out a tile that could win or tie. After one scan of
  some tiles, none of them beats the rival that a group is left with.
- A cell's search returns the cheapest of the tiles in its catalog.

**Checked on every run:** a map is read back before it's written, so it can't name a missing tile. The
weights and energies in the search are in the ranges that its proofs need. It isn't proved that `pack`
never stops on such a check, or on a bad index.

**Only tested:**
- The fast code as a whole gives exactly the plain version's colors, tiles, placements and damage maps.
  That includes all the float arithmetic of demands and lines, which tiles go into a scan or a catalog,
  the rivals that are remembered between rounds, and the cells that refining skips. A slip there could
  give worse pictures, but couldn't break the promises above.
- Rounding a demand to 8 bits changes a cost only a little.
- The rest of PNG: chunks, compression, interlacing and what a sample means, which includes
  whether a mask's pixel is black or clear. test/png_kinds.py and test/masks.py make every kind of
  file with a separate encoder, and test/rules.py has a separate reader and renderer.
- Each output is saved whole and under its own picture's name, inputs are never overwritten, and two
  jobs that share a folder take turns. `draw` uses the proved decoding and drawing, but how it's wired
  to them is only tested.
- Printing the summary and its other counts, a refusal's message, the shades of the damage, and where
  lines break.
- How good the pictures look. The merging is greedy, so the set may not be the best possible.
