// Draws the starlings. As with the reeds, each pose is drawn once and then copied.
import browser
import ./flight { Bird, Flight }
import ./murmuration { Airspace }
import ./pen { Pen, add_line, add_polygon, draw_at, fill_oval, fill_path, prepare, stroke_path }
import ./picture { Picture }
import ./space { Point }

const ink = "#14101f"

// The sheet has a cell for each height of the wing tips, and then one for a bird at rest.
const wing_tips = [-0.36, -0.18, 0.08, 0.26, 0.08, -0.18]
const resting_pose = wing_tips.size

// A pasture would be black with all its birds, so most stay out of sight in the grass.
const one_seen_feeding_in = 9

pub type BirdSheet { pen: Pen, cell: F64 = 0.0 }

pub fn BirdSheet.new() -> BirdSheet { BirdSheet { pen: pen.hidden_pen() } }

fn BirdSheet.fit(edit self, pixels: F64) {
  cell = pixels.ceil()
  if cell == @cell { return }
  @cell = cell
  prepare(@pen, cell * F64(resting_pose + 1), cell, 1.0)
  for pose in 0..=resting_pose {
    draw_at(@pen, Point((F64(pose) + 0.5) * cell, cell / 2.0), cell * 0.9, () => {
      if wing_tips.get(pose) is some(tip) { draw_flying(@pen, tip) } else { draw_resting(@pen) }
    })
  }
}

fn draw_flying(pen: Pen, tip: F64) {
  wings = [Point(-0.5, tip), Point(0.0, -0.07), Point(0.5, tip), Point(0.0, 0.17)]
  fill_path(pen, ink, () => add_polygon(pen, wings))
  fill_oval(pen, ink, Point(0.0, 0.05), 0.12, 0.16)
}

fn draw_resting(pen: Pen) {
  fill_oval(pen, ink, Point(0.0, 0.0), 0.15, 0.19)
  fill_oval(pen, ink, Point(0.09, -0.2), 0.11, 0.09)
  stroke_path(pen, ink, 0.1, () => add_line(pen, Point(0.0, 0.0), Point(-0.17, 0.26)))
}

pub fn BirdSheet.draw(edit self, pen: Pen, picture: Picture, flight: Flight) {
  // The larger the flock, the farther off it flies.
  distance = min(F64(flight.birds.size) / 2500.0, 1.0).sqrt()
  span = (2.5 + picture.camera.unit * 0.09) * space.mix(1.1, 0.66, distance)
  @fit(span * picture.pixel_ratio * 1.5)

  time = picture.display_time
  air = Airspace(flight, picture.camera, time, picture.seconds)
  for index, bird in flight.birds {
    if time <= bird.takes_off and index % one_seen_feeding_in != 0 { continue }
    spot = air.position(bird, picture.survey)
    size = span * (1.0 + 0.25 * bird.place.z)
    (left, top) = (spot.x - size / 2.0, spot.y - size / 2.0)
    pose = pose_of(bird, index, time)
    pen.draw_image(@pen.canvas, F64(pose) * @cell, 0, @cell, @cell, left, top, size, size)
  }
}

fn pose_of(bird: Bird, index: Int, time: F64) -> Int {
  if not (bird.takes_off < time < bird.lands) { return resting_pose }
  ((time * 24.0).to_int_clamped(0, 1_000_000_000) + index) % wing_tips.size
}
