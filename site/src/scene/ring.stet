// The ring that picks out one starling.
import browser
import math { tau }
import ../rules/grid { Tile }
import ./camera { Camera }
import ./pen { Pen, stroke_path }
import ./space { Point, center_of }

// The radius is to the middle of the ring's line.
pub data Ring { center: Point, radius: F64 }

pub fn ring_round_bird(camera: Camera, bird: Point) -> Ring {
  Ring { center: bird, radius: 3.5 + camera.unit * 0.065 }
}

// It's in a corner of the tile, where it falls between the labels of the two tiles beyond.
pub fn ring_on_tile(camera: Camera, tile: Tile) -> Ring {
  Ring {
    center: camera.project(center_of(tile).moved(0.0, -0.46)),
    radius: max(camera.unit * 0.075, 3.2),
  }
}

// How wide the ring's line is, with its dark edges.
pub fn Ring.thickness(self) -> F64 { min(@radius * 0.7, 4.0) }

// From its center to its outer edge.
pub fn Ring.reach(self) -> F64 { @radius + @thickness() / 2.0 }

// Nothing else in the scene has this color, and its edges keep it clear on a pale sky, ice or mist.
pub fn draw_ring(pen: Pen, ring: Ring) {
  for (color, share) in [("rgb(8 40 56 / 0.8)", 1.0), ("#4dfff0", 0.62)] {
    stroke_path(pen, color, ring.thickness() * share, () => {
      pen.arc(ring.center.x, ring.center.y, ring.radius, 0, tau)
    })
  }
}
