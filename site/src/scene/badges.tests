import ../rules/samples { patchy_marsh }
import ../rules/marsh { Piece }
import ../rules/survey { Survey }
import ../rules/weather { Weather }
import ./labels { labels_for }
import ./space { tile_under }

// The canvas in each of the seven windows, in a season and in a winter, and then a few others.
const canvases: List<(Int, Int)> = [
  (320, 403), (320, 365), (360, 475), (360, 438), (568, 236), (568, 215), (667, 290), (667, 270),
  (740, 260), (740, 238), (704, 800), (704, 778), (960, 499), (960, 468), (1280, 700), (1920, 1100),
]

fn each_camera() -> Camera {
  (width, height) = canvases[each(0..canvases.size)]
  Camera(F64(width), F64(height))
}

type Crowding = number | change | trade

// The widest labels that a tile can have.
fn widest(tile: Tile, crowding: Crowding) -> List<Label> {
  loss = Label { tile, text: "−180", kind: :loss }
  match crowding {
    :number => [Label { tile, text: "180", kind: :perches }]
    :change => [loss]
    :trade => [loss, Label { tile, text: "+160", kind: :gain }]
  }
}

// How far a point is from a badge's edge, across and down. Both are negative inside it.
fn distances(badge: Badge, point: Point) -> (F64, F64) {
  (
    (badge.middle.x - point.x).abs() - badge.width / 2.0,
    (badge.middle.y - point.y).abs() - badge.height / 2.0,
  )
}

fn expect_readable(camera: Camera, labels: [Label], ringed_tile: Tile) {
  badges = badges_for(camera, labels, ringed_tile)
  ring = ring_on_tile(camera, ringed_tile)
  expect camera.ground_at(ring.center) is some(spot) and tile_under(spot) == ringed_tile
  expect badges.size == labels.size

  // Each label is there whole, or as just its sign, and is on its own tile.
  for label in labels {
    badge = badges.first_where(it => (it.label.tile, it.label.kind) == (label.tile, label.kind))
      else panic("a label is missing")
    is_sign = (label.kind, badge.label.text[..]) is (:gain, "+") | (:loss, "−")
    expect badge.label.text == label.text or (is_sign and camera.width < 960.0)
    expect camera.ground_at(badge.middle) is some(spot) and tile_under(spot) == label.tile
  }

  // Its letters are large enough to read, and nothing touches its badge.
  for index, badge in badges {
    expect badge.size >= 7.5 and badge.height >= badge.size
    expect badge.width > 0.6 * badge.size * F64(badge.label.text.char_count())
    (across, down) = distances(badge, ring.center)
    expect max(across, down) > ring.reach() + 0.5
    for other in badges[..index] {
      (beside, below) = distances(badge, other.middle)
      expect beside > other.width / 2.0 or below > other.height / 2.0
    }
  }
}

test "the widest labels can all be read, in any window, wherever her ring is" {
  set_time_limit(120s)
  camera = each_camera()
  for ringed_tile in grid.all_tiles {
    near = grid.all_tiles.filter(tile => 0 < grid.steps(tile, ringed_tile) <= 2)
    for own in Crowding.all {
      for others in Crowding.all {
        labels = widest(ringed_tile, own) + near.flat_map(tile => widest(tile, others))
        expect_readable(camera, labels, ringed_tile)
      }
    }
  }
}

test "any move's labels can all be read" (
  seed: u8,
  weather: Weather?,
  tile: Tile,
  piece: Piece,
  ringed_tile: Tile,
) {
  var marsh = patchy_marsh(seed)
  now = Survey(marsh, weather)
  marsh.ground[tile] = piece.ground
  labels = labels_for(now, Survey(marsh, weather))
  for (width, height) in canvases {
    expect_readable(Camera(F64(width), F64(height)), labels, ringed_tile)
  }
}

test "however small the window, no badge has a size that a canvas would refuse" (
  width: u8,
  height: u8,
) {
  camera = Camera(F64(width) + 1.0, F64(height) + 1.0).looking_up(each(0.0, 1.0))
  for badge in badges_for(camera, widest(57, :number) + widest(58, :trade), 58) {
    expect badge.size >= 0.0 and badge.width >= 0.0 and badge.height >= 0.0
  }
}
