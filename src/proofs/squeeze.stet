// The squeezer works with kinds of cell and their shapes. These lemmas carry what it knows about
// those over to the artist's pictures.

part of squeeze

spec fn serves(tiles: [Tile], cells: Album, scope: Scope) -> Bool {
  every kind in cells.kinds {
    if kind.cell.is_protected or scope is :all { kind.cell.is_served_by(tiles) }
  }
}

spec fn could_serve(cells: Album, scope: Scope, budget: Int) -> Bool {
  any tiles: TileSet { tiles.size <= budget and serves(tiles, cells, scope) }
}

proof fn fitting_serves_kinds(cells: Album, scope: Scope, budget: Int) {
  claim if rules.could_fit(cells.sources, scope, budget) { could_serve(cells, scope, budget) }

  prove every tiles: TileSet {
    if rules.could_draw(tiles, cells.sources, scope) { serves(tiles, cells, scope) }
  } by {
    drawing_serves_kinds(cells, scope, tiles)
  }
}

proof fn drawing_serves_kinds(cells: Album, scope: Scope, tiles: TileSet) {
  require rules.could_draw(tiles, cells.sources, scope)
  claim serves(tiles, cells, scope)

  prove every k, kind in cells.kinds {
    if kind.cell.is_protected or scope is :all { kind.cell.is_served_by(tiles) }
  } by {
    album.kind_is_from_a_picture(cells, k)
    prove every placed: machine.Placement {
      if placed.draws(tiles, cells.originals[k].pixels) { kind.cell.is_served_by(tiles) }
    } by {
      cell.only_own_shape_is_exact(kind.cell, cells.originals[k].pixels, tiles, placed)
    }
  }
}

// A tile has only one shape, so each shape takes a tile of its own.
proof fn shapes_are_the_least_that_serve(shapes: [Tile], cells: Album, scope: Scope, budget: Int) {
  require merge.are_the_shapes(shapes, cells, scope)
  claim if could_serve(cells, scope, budget) { shapes.size <= budget }
  claim if every kind in cells.kinds {
    not ((kind.cell.is_protected or scope is :all) and kind.cell.has_extra_colors)
  } {
    serves(shapes, cells, scope)
  }

  prove every tiles: TileSet {
    if serves(tiles, cells, scope) { shapes.size <= tiles.size }
  } by {
    pigeonhole(shapes, shape => shape, tiles.map(one => shape_of(one)))
  }

  prove every kind in cells.kinds {
    shape_of(shape_of(kind.cell.pattern)) == shape_of(kind.cell.pattern)
  } by {
    tile.shape_has_its_own_shape(kind.cell.pattern)
  }
}

proof fn served_cells_are_shown(cells: Album, state: Board, screens: [Screen], scope: Scope) {
  require serves(state.tiles, cells, scope), state.is_exact_where_served(cells)
  require screens.size == cells.pages.size
  require every n, page in cells.pages { state.is_on(screens[n], page) }
  claim rules.shows_all(screens, state.tiles, cells.sources, scope)

  prove every n, art in cells.sources { rules.shows(screens[n], state.tiles, art, scope) } by {
    prove every number in 0..art.is_protected.size {
      if rules.covers(scope, art, number) {
        screens[n].cells[number].draws(state.tiles, art.pixels_of(number))
      }
    } by {
      index = cells.pages[n].start + number
      prove cells.originals[cells.kind_of[index]] == album.Original.of(art, number)
    }

    prove every y in 0..art.picture.height {
      every x in 0..art.picture.width {
        if rules.covers(scope, art, art.cell_of(x, y)) {
          screens[n].shows(state.tiles, x, y) == art.picture.pixel(x, y)
        }
      }
    } by {
      source.pixel_is_in_its_cell(art, x, y)
    }
  }
}
