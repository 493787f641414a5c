// All the cells of a job's pictures. Frames repeat a great deal, so cells that are alike in every
// way are stored once, as a kind.

import cpu/simd512
import ./array
import ./cell { Cell }
import ./demand { Demand }
import ./lines { Crossings }
import ./machine { CellCount }
import ./picture { Pixels, Color }
import ./source { Source }
import ./tile { Spot, side }

// A cell's own two colors and pattern say what its pixels are, so they're only stored if it has
// extra colors.
pub data Kind { cell: Cell, pixels_at: u32? }

// A cell as the artist painted and marked it.
pub data Original { pixels: Pixels, is_protected: Bool }

pub spec fn Original.of(art: Source, cell: Int) -> Original {
  Original { pixels: art.pixels_of(cell), is_protected: art.is_protected.get(cell) else false }
}

// Nothing of the original is lost. `stored` is the list that `pixels_at` is a position in.
spec fn Kind.keeps(self, original: Original, stored: [Pixels]) -> Bool {
  @cell.is_cut_from(original.pixels)
    and @cell.is_protected == original.is_protected
    and if @pixels_at is some(at) {
      @cell.has_extra_colors and stored.get(at) == original.pixels
    } else {
      not @cell.has_extra_colors
    }
}

// A picture's cells are numbered in rows from `start`.
pub data Page { start: Size, columns: CellCount, rows: CellCount }

pub fn Page.end(self) -> Size { @start + @columns * @rows }

// Returns the x and y of a cell's top left pixel.
pub fn Page.corner_of(self, index: Size) -> (Size, Size) {
  ((index - @start) % @columns * side, (index - @start) / @columns * side)
}

// The kinds are in the order in which they first appear, and `kind_of` has one for each cell. Only
// the proofs have `sources`, the pictures as they went in, and `originals`, each kind's cell in
// them.
pub type Album {
  pub readonly kinds: List<Kind>,
  pub readonly kind_of: List<u32>,
  pub readonly pages: List<Page>,
  shelves: Shelves,
  pub readonly sources: ProofOnly<List<Source>>,
  pub readonly originals: ProofOnly<List<Original>>,
}
  claim keep_all(@kinds, @originals, @shelves.items)
  claim lists_all(@sources, @pages, @kind_of, @originals)
  claim every kind in 0..@kinds.size { @kind_of.has(kind) }

spec fn keep_all(kinds: [Kind], originals: [Original], stored: [Pixels]) -> Bool {
  kinds.size == originals.size and every k in 0..kinds.size { kinds[k].keeps(originals[k], stored) }
}

// Each picture has a page, the pages follow each other, and each cell has the kind of its original.
pub spec fn lists_all(
  sources: [Source],
  pages: [Page],
  kind_of: [u32],
  originals: [Original],
) -> Bool {
  pages.size == sources.size
    and kind_of.size == start_of(pages, pages.size)
    and (every kind in kind_of { kind < originals.size })
    and every n in 0..pages.size {
      pages[n].start == start_of(pages, n) and pages[n].lists(sources[n], kind_of, originals)
    }
}

pub spec fn start_of(pages: [Page], number: Int) -> Int {
  if pages.get(number - 1) is some(page) { page.start + page.columns * page.rows } else { 0 }
}

pub spec fn Page.lists(self, art: Source, kind_of: [u32], originals: [Original]) -> Bool {
  @columns == art.columns()
    and @rows == art.rows()
    and @start + art.is_protected.size <= kind_of.size
    and every cell in 0..art.is_protected.size {
      originals.get(kind_of[@start + cell]) == Original.of(art, cell)
    }
}

// The album has no kind that the artist didn't paint.
pub proof fn kind_is_from_a_picture(cells: Album, kind: Int) {
  require 0 <= kind < cells.kinds.size
  claim any art in cells.sources {
    any cell in 0..art.is_protected.size { Original.of(art, cell) == cells.originals[kind] }
  }

  if cells.kind_of.find_where(one => one == kind) is some(index) {
    cell_is_on_a_page(cells, index, cells.pages.size)
  }
}

proof fn cell_is_on_a_page(cells: Album, index: Int, pages: Int) {
  require 0 <= pages <= cells.pages.size,
    0 <= index < start_of(cells.pages, pages),
    index < cells.kind_of.size
  decreases pages
  claim any art in cells.sources {
    any cell in 0..art.is_protected.size {
      cells.originals.get(cells.kind_of[index]) == Original.of(art, cell)
    }
  }

  page = cells.pages[pages - 1]
  if index < page.start {
    cell_is_on_a_page(cells, index, pages - 1)
  } else {
    prove cells.originals.get(cells.kind_of[page.start + (index - page.start)])
      == Original.of(cells.sources[pages - 1], index - page.start)
  }
}

// Stored pixels are in lists of a fixed size, so that they never have to move.
type Shelves { lists: List<List<Pixels>> = [], items: ProofOnly<List<Pixels>> = proof_only([]) }
  claim @lists.size == (@items.size + shelf_size - 1) / shelf_size
  claim every shelf in 0..@lists.size {
    @lists[shelf].size == min(@items.size - shelf * shelf_size, shelf_size)
  }
  claim every at in 0..@items.size { @lists[at / shelf_size][at % shelf_size] == @items[at] }

const shelf_size = 4096

fn Shelves.get(self, at: u32) -> read Pixels { @lists[at / shelf_size][at % shelf_size] }

fn Shelves.add(edit self, pixels: Pixels) -> u32 {
  claim @items == old @items + [pixels] and result == old @items.size

  if @lists.is_empty() or @lists[@lists.size - 1].size == shelf_size {
    @lists.push([])
    @lists[@lists.size - 1].reserve(shelf_size)
  }

  last = @lists.size - 1
  @lists[last].push(pixels)
  @items = proof_only(@items + [pixels])
  u32(last * shelf_size + @lists[last].size - 1)
}

inline fn Shelves.pixels_of(self, cell: Cell, at: u32?) -> Pixels {
  if at is some(stored) { @get(stored) } else { picture.stamp(cell.pattern, cell.paper, cell.ink) }
}

pub fn Album.cell(self, index: Size) -> read Cell { @kinds[@kind_of[index]].cell }

pub simd fn Album.pixels_of(self, kind: u32) -> Pixels {
  claim kind < @originals.size and result == @originals[kind].pixels

  simd512.enable()

  @shelves.pixels_of(@kinds[kind].cell, @kinds[kind].pixels_at)
}

pub const prefetch_distance = 4

// Starts loading a kind's pixels, for a loop that will need them `prefetch_distance` passes later.
pub inline fn Album.prefetch(self, kind: u32) {
  at = @kinds[kind].pixels_at else return
  pixels = @shelves.get(at)
  for spot in [0, 21, 42, 63] { pixels.prefetch(spot) }
}

pub fn Album.color_at(self, kind: u32, spot: Spot) -> Color {
  found = @kinds[kind]
  if found.pixels_at is some(at) { return @shelves.get(at)[spot] }
  if tile.has_ink(found.cell.pattern, spot) { found.cell.ink } else { found.cell.paper }
}

// The demand of a kind in these colors, if its neighbors' lines stay as they were painted.
pub fn Album.demand(self, kind: u32, paper: Color, ink: Color, line_weight: F32) -> Demand {
  @kinds[kind].cell.demand(@pixels_of(kind), paper, ink, line_weight)
}

// Puts a picture back together, with its marks, just as it went in.
pub simd fn Album.source(self, number: Size) -> Source {
  require number < @pages.size
  claim result == @sources[number]

  simd512.enable()
  page = @pages[number]
  spec art = @sources[number]
  kinds = @kind_of[page.start..page.end()]
  prove every cell in 0..kinds.size { @originals[kinds[cell]] == Original.of(art, cell) }
  var painted = picture.all_black(side * page.columns, side * page.rows)
  for row in 0..page.rows {
    invariant painted.width == art.picture.width and painted.height == art.picture.height

    for column in 0..page.columns {
      invariant every y in 0..8 * row + 8 {
        every x in 0..painted.width {
          if y < 8 * row or x < 8 * column { painted.pixel(x, y) == art.picture.pixel(x, y) }
        }
      }

      pixels = @pixels_of(kinds[row * page.columns + column])
      prove every spot in 0..64 {
        pixels[spot] == art.picture.pixel(8 * column + spot % 8, 8 * row + spot / 8)
      }

      painted.set_cell(side * column, side * row, pixels)
    }
  }

  proof picture.same_pixels_are_one_picture(painted, art.picture)
  Source { picture: painted, is_protected: kinds.map(kind => @kinds[kind].cell.is_protected) }
}

pub fn Album.crossings(self, page: Page) -> List<Crossings> {
  @kind_of[page.start..page.end()].map(kind => @kinds[kind].cell.crossings)
}

// One picture's cells, each with a hash. Here `pixels_at` is a position in `pixels`.
pub type Cutting {
  columns: CellCount,
  rows: CellCount,
  cells: List<(Kind, u64)>,
  pixels: List<Pixels>,
  pub readonly art: ProofOnly<Source>,
}
  claim @columns == @art.columns()
    and @rows == @art.rows()
    and @cells.size == @art.is_protected.size
  claim every cell in 0..@cells.size { @cells[cell].0.keeps(Original.of(@art, cell), @pixels) }

pub simd fn Cutting.of(art: Source) -> Cutting {
  claim result.art == art

  simd512.enable()
  crossings = lines.crossings_in(art.picture)
  (columns, rows) = (art.columns(), art.rows())
  var cells = List<(Kind, u64)>(), stored = List<Pixels>()
  cells.reserve(crossings.size)
  for row in 0..rows {
    invariant cells.size == row * columns
    invariant every cell in 0..cells.size { cells[cell].0.keeps(Original.of(art, cell), stored) }

    for column in 0..columns {
      invariant cells.size == row * columns + column
      invariant every cell in 0..cells.size { cells[cell].0.keeps(Original.of(art, cell), stored) }

      pixels = art.picture.cell_at(side * column, side * row)
      prove pixels == art.pixels_of(cells.size)
      var one = Cell.of(pixels)
      (one.is_protected, one.crossings) = (art.is_protected[cells.size], crossings[cells.size])
      if one.has_extra_colors {
        cells.push(
          (Kind { cell: one, pixels_at: u32(stored.size) }, hash(one, hash_pixels(pixels)))
        )
        stored.push(pixels)
      } else {
        cells.push((Kind { cell: one, pixels_at: none }, hash(one, 0)))
      }
    }
  }

  Cutting { columns, rows, cells, pixels: stored, art: proof_only(art) }
}

fn mix(word: u64) -> u64 {
  (word *% 0x9E37_79B9_7F4A_7C15) ^ word.mul_high(0xD6E8_FEB8_6659_FD93)
}

fn hash(one: Cell, of_pixels: u32) -> u64 {
  colors =
    (u64(one.paper.packed()) << 32) | u64(one.ink.packed()) | (u64(Int(one.is_protected)) << 63)
  exits = (u64(one.crossings.back) << 32) | u64(one.crossings.forward)
  mix(mix(mix(one.pattern) ^ colors) ^ exits) ^ u64(of_pixels)
}

const spot_factors: [u32; 64] = array.filled_by(spot => u32.wrap(mix(mix(u64(spot + 1)))) | 1)

inline fn hash_pixels(pixels: Pixels) -> u32 {
  var sum = u32(0)
  for spot in 0..64 { sum = sum +% pixels[spot].packed() *% spot_factors[spot] }
  sum
}

// The kinds that have been seen so far. `by_hash` has the first kind with each hash, so a rare
// second one just isn't shared.
type Collection {
  kinds: List<Kind> = [],
  shelves: Shelves = Shelves {},
  by_hash: Map<u64, u32> = Map(),
  previous: (u64, u32)? = none,
  originals: ProofOnly<List<Original>> = proof_only([]),
}
  claim keep_all(@kinds, @originals, @shelves.items)

// Returns the kind of one of a picture's cells, which is added if it's new.
inline fn Collection.kind_for(edit self, cutting: Cutting, cell: Size) -> u32 {
  require cell < cutting.cells.size
  claim @originals.get(result) == Original.of(cutting.art, cell)
  claim @originals == old @originals
    or (result == old @originals.size
      and @originals == old @originals + [Original.of(cutting.art, cell)])

  (kind, key) = cutting.cells[cell]
  fresh = u32(@kinds.size)
  known = if @previous is some((same, found)) and same == key {
    found
  } else {
    @by_hash.get_or_insert(key, fresh)
  }

  @previous = (key, known)
  if known != fresh and @is_same(known, cutting, cell) { return known }
  var pixels_at: u32? = none
  if kind.pixels_at is some(at) { pixels_at = @shelves.add(cutting.pixels[at]) }
  @kinds.push(Kind { cell: kind.cell, pixels_at })
  @originals = proof_only(@originals + [Original.of(cutting.art, cell)])
  fresh
}

fn Collection.is_same(self, known: u32, cutting: Cutting, cell: Size) -> Bool {
  claim if result { @originals.get(known) == Original.of(cutting.art, cell) }

  other = cutting.cells[cell].0
  if @kinds[known].cell != other.cell { return false }
  (some(at), some(other_at)) = (@kinds[known].pixels_at, other.pixels_at) else return true
  @shelves.get(at) == cutting.pixels[other_at]
}

// Collects pictures into an album.
pub type Binder {
  seen: Collection,
  kind_of: List<u32>,
  pages: List<Page>,
  pub readonly sources: ProofOnly<List<Source>>,
}
  claim lists_all(@sources, @pages, @kind_of, @seen.originals)
  claim every kind in 0..@seen.originals.size { @kind_of.has(kind) }

pub fn Binder.new() -> Binder {
  claim result.sources.is_empty()

  Binder { seen: Collection {}, kind_of: [], pages: [], sources: proof_only([]) }
}

pub fn Binder.add(edit self, cutting: Cutting) {
  claim @sources == old @sources + [cutting.art]

  page = Page { start: @kind_of.size, columns: cutting.columns, rows: cutting.rows }
  @seen.add_cells(cutting, edit @kind_of)
  @pages.push(page)
  @sources = proof_only(@sources + [cutting.art])
}

fn Collection.add_cells(edit self, cutting: Cutting, edit kind_of: List<u32>) {
  spec start = old kind_of.size
  claim (old @originals).is_prefix_of(@originals) and (old kind_of).is_prefix_of(kind_of)
  claim kind_of.size == start + cutting.cells.size
  claim every cell in 0..cutting.cells.size {
    @originals.get(kind_of[start + cell]) == Original.of(cutting.art, cell)
  }

  claim every kind in old @originals.size..@originals.size { kind_of.has(kind) }

  for done in 0..cutting.cells.size { kind_of.push(@kind_for(cutting, done)) }
}

const kinds_per_task = 512

pub fn Binder.finish(take self) -> Album {
  claim result.sources == @sources

  Binder { seen, kind_of, pages, sources } = take self
  Collection { kinds, shelves, originals, .. } = take seen
  var colored = kinds
  colored.parallel_chunks(kinds_per_task, (_, edit part) => color_kinds(edit part, shelves))

  Album { kinds: colored, kind_of, pages, shelves, sources, originals }
}

fn color_kinds(edit kinds: [Kind], shelves: Shelves) {
  claim every k in 0..kinds.size {
    kinds[k].pixels_at == (old kinds)[k].pixels_at
      and kinds[k].cell.is_recoloring_of((old kinds)[k].cell)
  }

  var cells = kinds.map(kind => kind.cell)
  cell.choose_colors(edit cells, (one, i) => shelves.pixels_of(one, kinds[i].pixels_at))
  for i, one in cells { kinds[i].cell = one }
}

// Remembers the demands of the kinds that were asked for lately.
pub type DemandCache { line_weight: F32, keys: List<(u32, Color, Color)?>, demands: List<Demand> }

pub fn DemandCache.new(cells: Album, line_weight: F32) -> DemandCache {
  size = 1 << min(cells.kinds.size.bit_width(), 10)
  DemandCache { line_weight, keys: List.filled(size, none), demands: List.filled(size, Demand {}) }
}

pub fn DemandCache.get(
  edit self,
  cells: Album,
  kind: u32,
  paper: Color,
  ink: Color,
) -> edit Demand {
  at = kind & (@keys.size - 1)
  if @keys[at] != (kind, paper, ink) {
    (@keys[at], @demands[at]) = ((kind, paper, ink), cells.demand(kind, paper, ink, @line_weight))
  }

  @demands[at]
}
