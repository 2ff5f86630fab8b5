// The ring that picks out one starling.
import browser
import math { tau }
import ../rules/grid { Tile }
import ./camera { Camera }
import ./pen { Pen, stroke_path }
import ./space { Point, center_of }

// The radius is to the middle of the ring's line.
pub data Ring { center: Point, radius: F64 }

pub fn ring_round_bird(camera: Camera, bird: Point) -> Ring {
  Ring { center: bird, radius: 3.5 + camera.unit * 0.065 }
}

// A tile is wider than it's tall, so the ring is at its right end, beside its labels. That end is a
// corner if the field is turned, and otherwise a side, which the ring stays within.
pub fn ring_on_tile(camera: Camera, tile: Tile) -> Ring {
  spot = center_of(tile)
  ring = Ring { center: camera.project(spot), radius: max(camera.unit * 0.075, 3.2) }
  width = camera.scale_at(spot)
  right = if camera.is_turned { width * 0.43 } else { width / 2.0 - ring.reach() }
  Ring { ..ring, center: ring.center.moved(right, 0.0) }
}

// How wide the ring's line is, with its dark edges.
pub fn Ring.thickness(self) -> F64 { min(@radius * 0.7, 4.0) }

// From its center to its outer edge.
pub fn Ring.reach(self) -> F64 { @radius + @thickness() / 2.0 }

// Nothing else in the scene has this color, and its edges keep it clear on a pale sky, ice or mist.
pub fn draw_ring(pen: Pen, ring: Ring) {
  for (color, share) in [("rgb(8 40 56 / 0.8)", 1.0), ("#4dfff0", 0.62)] {
    stroke_path(pen, color, ring.thickness() * share, () => {
      pen.arc(ring.center.x, ring.center.y, ring.radius, 0, tau)
    })
  }
}
