// All the cells of a job's pictures. Frames repeat a great deal, so cells that are alike in every
// way are stored once, as a kind.

import cpu/simd512
import ./array
import ./cell { Cell }
import ./demand { Demand }
import ./lines { Crossings }
import ./machine { CellCount }
import ./picture { Pixels, Color }
import ./source { Source }
import ./tile { Spot, side }

// A cell's own two colors and pattern usually say what its pixels are. They're only stored if it
// has extra colors, or if it's protected, so that the last check can look at what was painted.
pub data Kind { cell: Cell, pixels_at: u32? }

// A picture's cells are numbered in rows from `start`.
pub data Page { start: Size, columns: CellCount, rows: CellCount }

pub fn Page.end(self) -> Size { @start + @columns * @rows }

// Returns the x and y of a cell's top left pixel.
pub fn Page.corner_of(self, index: Size) -> (Size, Size) {
  ((index - @start) % @columns * side, (index - @start) / @columns * side)
}

// The kinds are in the order in which they first appear, and `kind_of` has one for each cell.
pub type Album {
  pub readonly kinds: List<Kind> = [],
  pub readonly kind_of: List<u32> = [],
  pub readonly pages: List<Page> = [],
  shelves: Shelves = Shelves {},
}

// Stored pixels are in lists of a fixed size, so that they never have to move.
type Shelves { lists: List<List<Pixels>> = [] }

const shelf_size = 4096

fn Shelves.get(self, at: u32) -> read Pixels { @lists[at / shelf_size][at % shelf_size] }

fn Shelves.add(edit self, pixels: Pixels) -> u32 {
  if @lists.is_empty() or @lists[@lists.size - 1].size == shelf_size {
    @lists.push([])
    @lists[@lists.size - 1].reserve(shelf_size)
  }

  last = @lists.size - 1
  @lists[last].push(pixels)
  u32(last * shelf_size + @lists[last].size - 1)
}

inline fn Shelves.pixels_of(self, cell: Cell, at: u32?) -> Pixels {
  if at is some(stored) { @get(stored) } else { picture.stamp(cell.pattern, cell.paper, cell.ink) }
}

pub fn Album.cell(self, index: Size) -> read Cell { @kinds[@kind_of[index]].cell }

pub simd fn Album.pixels_of(self, kind: u32) -> Pixels {
  simd512.enable()

  @shelves.pixels_of(@kinds[kind].cell, @kinds[kind].pixels_at)
}

pub const prefetch_distance = 4

// Starts loading a kind's pixels, for a loop that will need them `prefetch_distance` passes later.
pub inline fn Album.prefetch(self, kind: u32) {
  at = @kinds[kind].pixels_at else return
  pixels = @shelves.get(at)
  for spot in [0, 21, 42, 63] { pixels.prefetch(spot) }
}

pub fn Album.color_at(self, kind: u32, spot: Spot) -> Color {
  found = @kinds[kind]
  if found.pixels_at is some(at) { return @shelves.get(at)[spot] }
  if tile.has_ink(found.cell.pattern, spot) { found.cell.ink } else { found.cell.paper }
}

// The demand of a kind in these colors, if its neighbors' lines stay as they were painted.
pub fn Album.demand(self, kind: u32, paper: Color, ink: Color, line_weight: F32) -> Demand {
  @kinds[kind].cell.demand(@pixels_of(kind), paper, ink, line_weight)
}

// Puts a picture back together.
pub simd fn Album.source(self, page: Page) -> Source {
  simd512.enable()

  kinds = @kind_of[page.start..page.end()]
  var painted = picture.all_black(side * page.columns, side * page.rows)
  for row in 0..page.rows {
    for column in 0..page.columns {
      painted.set_cell(side * column, side * row, @pixels_of(kinds[row * page.columns + column]))
    }
  }

  Source { picture: painted, is_protected: kinds.map(kind => @kinds[kind].cell.is_protected) }
}

pub fn Album.crossings(self, page: Page) -> List<Crossings> {
  @kind_of[page.start..page.end()].map(kind => @kinds[kind].cell.crossings)
}

// One picture's cells, each with a hash. Here `pixels_at` is a position in `pixels`.
pub type Cutting {
  columns: CellCount,
  rows: CellCount,
  cells: List<(Kind, u64)>,
  pixels: List<Pixels>,
}

pub simd fn Cutting.of(art: Source) -> Cutting {
  simd512.enable()

  crossings = lines.crossings_in(art.picture)
  var cells = List<(Kind, u64)>(), stored = List<Pixels>()
  cells.reserve(crossings.size)
  for top in 0..art.picture.height by side {
    for left in 0..art.picture.width by side {
      pixels = art.picture.cell_at(left, top)
      var one = Cell.of(pixels)
      (one.is_protected, one.crossings) = (art.is_protected[cells.size], crossings[cells.size])
      if one.has_extra_colors or one.is_protected {
        cells.push(
          (Kind { cell: one, pixels_at: u32(stored.size) }, hash(one, hash_pixels(pixels)))
        )
        stored.push(pixels)
      } else {
        cells.push((Kind { cell: one, pixels_at: none }, hash(one, 0)))
      }
    }
  }

  Cutting { columns: art.columns(), rows: art.rows(), cells, pixels: stored }
}

fn mix(word: u64) -> u64 {
  (word *% 0x9E37_79B9_7F4A_7C15) ^ word.mul_high(0xD6E8_FEB8_6659_FD93)
}

fn hash(one: Cell, of_pixels: u32) -> u64 {
  colors =
    (u64(one.paper.packed()) << 32) | u64(one.ink.packed()) | (u64(Int(one.is_protected)) << 63)
  exits = (u64(one.crossings.back) << 32) | u64(one.crossings.forward)
  mix(mix(mix(one.pattern) ^ colors) ^ exits) ^ u64(of_pixels)
}

const spot_factors: [u32; 64] = array.filled_by(spot => u32.wrap(mix(mix(u64(spot + 1)))) | 1)

inline fn hash_pixels(pixels: Pixels) -> u32 {
  var sum = u32(0)
  for spot in 0..64 { sum = sum +% pixels[spot].packed() *% spot_factors[spot] }
  sum
}

// Collects pictures into an album. `by_hash` has the first kind with each hash, so a rare second
// one just isn't shared.
pub type Binder { album: Album, by_hash: Map<u64, u32> }

pub fn Binder.new() -> Binder { Binder { album: Album {}, by_hash: Map() } }

pub fn Binder.add(edit self, cutting: Cutting) {
  @album.pages.push(Page {
    start: @album.kind_of.size,
    columns: cutting.columns,
    rows: cutting.rows,
  })

  var previous: (u64, u32)? = none
  for (kind, key) in cutting.cells {
    fresh = u32(@album.kinds.size)
    known = if previous is some((same, found)) and same == key {
      found
    } else {
      @by_hash.get_or_insert(key, fresh)
    }

    previous = (key, known)
    if known != fresh and @album.is_same(known, kind, cutting) {
      @album.kind_of.push(known)
    } else {
      pixels_at = kind.pixels_at.map(at => @album.shelves.add(cutting.pixels[at]))
      @album.kinds.push(Kind { cell: kind.cell, pixels_at })
      @album.kind_of.push(fresh)
    }
  }
}

fn Album.is_same(self, known: u32, other: Kind, cutting: Cutting) -> Bool {
  if @kinds[known].cell != other.cell { return false }
  (some(at), some(other_at)) = (@kinds[known].pixels_at, other.pixels_at) else return true
  @shelves.get(at) == cutting.pixels[other_at]
}

const kinds_per_task = 512

pub fn Binder.finish(take self) -> Album {
  Album { kinds, kind_of, pages, shelves } = take @album
  var colored = kinds
  colored.parallel_chunks(kinds_per_task, (_, edit part) => {
    var cells = part.map(kind => kind.cell)
    cell.choose_colors(edit cells, (one, i) => shelves.pixels_of(one, part[i].pixels_at))
    for i, one in cells { part[i].cell = one }
  })

  Album { kinds: colored, kind_of, pages, shelves }
}

// Remembers the demands of the kinds that were asked for lately.
pub type DemandCache { line_weight: F32, keys: List<(u32, Color, Color)?>, demands: List<Demand> }

pub fn DemandCache.new(cells: Album, line_weight: F32) -> DemandCache {
  size = 1 << min(cells.kinds.size.bit_width(), 10)
  DemandCache { line_weight, keys: List.filled(size, none), demands: List.filled(size, Demand {}) }
}

pub fn DemandCache.get(
  edit self,
  cells: Album,
  kind: u32,
  paper: Color,
  ink: Color,
) -> edit Demand {
  at = kind & (@keys.size - 1)
  if @keys[at] != (kind, paper, ink) {
    (@keys[at], @demands[at]) = ((kind, paper, ink), cells.demand(kind, paper, ink, @line_weight))
  }

  @demands[at]
}
