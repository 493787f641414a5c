# Notes

## Open questions about the spec
- **Does the machine have a palette?** The spec names none, so each cell may have any two 24-bit
  colors. They're always taken from that cell of the picture, so art that keeps to a palette stays
  in it.
- **Which flips are permitted?** Left to right, top to bottom and both, but no quarter turns.
- **Does a cell of one color use up a tile?** No. Any tile draws it, with both colors the same.
- **How large is a screen?** Any whole number of cells. A picture whose sides aren't multiples of 8,
  or that has transparent pixels, is refused, since padding or flattening it is the artist's choice.
  There's no upper limit, and a picture takes about 12 bytes of memory for each pixel.
- **Should an animated PNG be refused, or packed frame by frame?** Only its still picture is read,
  as a viewer without animation would, and nothing says that there were other frames.
- **Should a 16-bit picture be refused if its low 8 bits matter?** They're dropped, and that isn't
  counted as damage. So one that only uses the levels up to 255 comes out black, and "unchanged".
- **Should a mask with no marks be refused?** It's accepted, and the summary says "0 protected".

## Rules that must always hold
1. The tile set never has more tiles than my budget.
2. A cell that I protected comes out exactly as I drew it, or the job is refused and nothing is
   written. It's only refused if no tile set could keep those cells.
3. Drawing a written map with the written tiles gives its preview, pixel for pixel.
4. Pictures that already fit the machine come through unchanged.
5. The damage map shows every pixel that changed, and no other.
6. The files that I gave it are never overwritten.

## Other rules
- A picture's outputs are named after its file, without the folder or the extension. Two pictures
  whose names differ only in those, or in the case of ASCII letters, are refused.
- A picture may have several masks, and their marks add up.
- A PNG with 16 bits per channel is read as its high 8 bits, and "exact" refers to those. But a mark
  in a mask counts even if it's all in the low 8. Gamma and color profiles are ignored.
- A cell of two colors is exact whenever the set has its pattern, even if it isn't protected.
- The set always has at least one tile, and isn't padded to the budget.
- The same inputs in the same order give the same files, on any number of cores.
- Each output replaces its old file whole, but not all at once and in no set order, and other files
  in the folder are left alone. After a failed or interrupted run, run it again. `draw` refuses a map
  that was made for other tiles.
- Jobs that write to one folder take turns, so it's left with the last one's files. A job waits for
  as long as another program has the folder locked (by flock).
- A refusal lists the first eight protected cells that have too many colors, by their top left pixels.
