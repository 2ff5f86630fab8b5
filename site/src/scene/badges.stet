// Lays the labels out on the screen.
import ../rules/grid { Tile }
import ./camera { Camera }
import ./labels { Label }
import ./ring { ring_on_tile }
import ./space { Point, center_of }

// Where a label is drawn. Its size is that of its letters.
pub data Badge { label: Label, middle: Point, size: F64, width: F64, height: F64 }

pub fn badges_for(camera: Camera, labels: [Label], ringed_tile: Tile?) -> List<Badge> {
  labels.filter(label => label.tile != ringed_tile).map(label => badge_for(camera, label))
    + badges_beside_ring(camera, labels.filter(label => label.tile == ringed_tile))
}

fn badge_for(camera: Camera, label: Label) -> Badge {
  size =
    (camera.unit * 0.145).clamp(9.0, 16.0) * (if label.kind is :gain | :loss { 1.25 } else { 1.0 })
  middle = camera.project(center_of(label.tile)).moved(0.0, label.drop * size * 1.4)
  width = size * (0.6 * F64(label.text.char_count()) + 0.9)
  Badge { label, middle, size, width, height: size * 1.4 }
}

// In a small window a label all but fills its tile, so the ringed tile's labels make way together.
// The ring is above them, or to their right if the field is turned.
fn badges_beside_ring(camera: Camera, labels: [Label]) -> List<Badge> {
  first = labels.first() else return []
  ring = ring_on_tile(camera, first.tile)
  badges = labels.map(label => badge_for(camera, label))
  var overlap = 0.0
  for badge in badges {
    room = if camera.is_turned {
      ring.center.x - badge.middle.x - badge.width / 2.0
    } else {
      badge.middle.y - badge.height / 2.0 - ring.center.y
    }

    overlap = max(overlap, ring.reach() + 1.0 - room)
  }

  (right, down) = if camera.is_turned { (-overlap, 0.0) } else { (0.0, overlap) }
  badges.map(badge => Badge { ..badge, middle: badge.middle.moved(right, down) })
}
