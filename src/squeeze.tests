import ./picture { Color, gray }
import ./samples { Stamp, picture_of, random_patterns, strip_of }

fn Squeezed.previews(self) -> List<Picture> { @screens.map(screen => screen.draw(@tiles)) }

fn sources_of(pictures: [Picture]) -> List<Source> { pictures.map(art => Source { picture: art }) }

// A cell that uses one of a few tiles, in any pose and any colors.
data Use { choice: u8, pose: tile.Pose, paper: Color, ink: Color }

fn Use.stamp(self, tiles: [tile.Tile]) -> Stamp {
  Stamp { pattern: @pose.apply(tiles[@choice % tiles.size]), paper: @paper, ink: @ink }
}

test "pictures that fit come through unchanged" (
  all: [tile.Tile; 4],
  count: u8,
  screens: List<[Use; 6]>,
) {
  tiles = all[..1 + count % 4]
  pictures = screens.map(six => picture_of(six.map(use => use.stamp(tiles)), 3))
  expect squeeze(sources_of(pictures), Settings { budget: tiles.size }).previews() == pictures
}

test "256 patterns in every pose fit, along with flat cells" {
  patterns = random_patterns(256).flat_map(pattern => tile.poses.map(pose => pose.apply(pattern)))
  pictures = [strip_of(patterns), strip_of([0, u64.max_value()])]
  squeezed = squeeze(sources_of(pictures), Settings {})
  expect squeezed.tiles.size == 256 and squeezed.patterns == 256
  expect squeezed.previews() == pictures
}

test "a picture of flat cells gets one blank tile" {
  flat = picture.paint(16, 8, (x, _) => gray(u8(x / 8)))
  squeezed = squeeze(sources_of([flat]), Settings { budget: 1 })
  expect squeezed.tiles == [0] and squeezed.previews() == [flat]
}

test "one pattern too many changes only the two cells that then share a tile" {
  art = strip_of(random_patterns(257))
  squeezed = squeeze(sources_of([art]), Settings {})
  expect squeezed.tiles.size == 256 and squeezed.patterns == 257
  drawn = cell.cut(squeezed.previews()[0])
  var changed = 0
  for i, original in cell.cut(art) { changed += Int(original.pixels != drawn[i].pixels) }
  expect changed == 2
}
