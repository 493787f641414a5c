// Chooses between a cell's present placement and one that the search found, each as it is or in
// colors that suit its tile. That may make the cell flat. It takes up to sixteen cells at a time.

import ./appraisal { Appraiser, Neighbors }
import ./array
import ./cell { Cell }
import ./machine { Placement, blank }
import ./picture { Pixels, Color, black }
import ./shade { Shade }
import ./stack { Drawings, Stack, lanes }
import ./tile { Tile }

type Placements = [Placement; lanes]

pub type Chooser {
  pub readonly count: Int where 0 <= it <= lanes = 0,
  pixels: [Pixels; lanes] = [[black; 64]; lanes],
  prominences: [F32; lanes] = [0.0; lanes],
  found: Placements = [blank; lanes],
  present: Placements = [blank; lanes],
  flat: Placements = [blank; lanes],
  neighbors: Neighbors = Neighbors {},
  cells: Stack = Stack.new(),
  appraiser: Appraiser = Appraiser.new(),
}

pub fn Chooser.new() -> Chooser { Chooser {} }

pub fn Chooser.is_full(self) -> Bool { @count == lanes }

// `neighbor_errors` has the error at the other end of each of the cell's crossings.
pub fn Chooser.add(
  edit self,
  target: Cell,
  pixels: Pixels,
  neighbor_errors: [Shade],
  found: Placement,
  present: Placement,
) {
  require @count < lanes

  lane = @count
  @count += 1
  (@pixels[lane], @prominences[lane]) = (pixels, target.prominence())
  (@found[lane], @present[lane], @flat[lane]) = (found, present, target.place_flat())
  @neighbors.exits[lane] = target.crossings.exits()
  var next = 0
  target.crossings.each((exit, _) => {
    @neighbors.errors[exit].set(lane, neighbor_errors[next])
    next += 1
  })
}

// Appends the choice for each cell that was added, and starts afresh.
pub fn Chooser.choose(edit self, tiles: [Tile], line_weight: F32, edit chosen: List<Placement>) {
  if @count == 0 { return }
  @cells.load(@pixels)
  var best = copy @found, least = [F32.infinity(); lanes]
  for options in [@found, @present] {
    as_is = drawings_of(options, tiles)
    recolored = @cells.color(as_is.patterns)
    as_is_costs = @appraiser.costs(@cells, as_is, @neighbors, line_weight)
    var others = copy options
    for lane in 0..@count {
      pattern = recolored.pattern(lane)
      others[lane] = if pattern == 0 or ~pattern == 0 {
        @flat[lane]
      } else {
        Placement {
          ..options[lane],
          paper: Color.of_packed(recolored.papers[lane]),
          ink: Color.of_packed(recolored.inks[lane]),
        }
      }
    }

    other_costs = @appraiser.costs(@cells, drawings_of(others, tiles), @neighbors, line_weight)
    for lane in 0..@count {
      for (option, cost) in [
        (options[lane], as_is_costs[lane]),
        (others[lane], other_costs[lane]),
      ] {
        weighted = @prominences[lane] * cost
        if weighted < least[lane] { (best[lane], least[lane]) = (option, weighted) }
      }
    }
  }

  chosen.extend(best[..@count])
  @count = 0
}

fn drawings_of(placements: Placements, tiles: [Tile]) -> Drawings {
  Drawings {
    patterns: stack.halves_of(array.map(placements, placed => placed.pattern(tiles))),
    papers: array.map(placements, placed => placed.paper.packed()),
    inks: array.map(placements, placed => placed.ink.packed()),
  }
}
