// Draws the starlings.
import browser
import ./flight { Flight }
import ./murmuration { Airspace }
import ./pen { Pen }
import ./picture { Picture }
import ./ring { draw_ring, ring_round_bird }
import ./space { Point, mix }

// A pasture would be black with all its birds, so most stay out of sight in the grass.
const one_seen_feeding_in = 9

// In a flock of more than this, a bird is just a speck, which is several times quicker to draw.
const most_with_wings = 1200

pub fn draw_birds(pen: Pen, picture: Picture, flight: Flight) {
  // A shape is drawn for each bird that has taken off, however large the flock.
  claim shapes_drawn() == range_list(0, flight.birds.size)
    .count(index => is_in_sight(flight, index, picture.display_time))

  // One ring is drawn if she's in the flock, and otherwise none.
  claim draw_ring.calls.size == if flight.ringed is none { 0 } else { 1 }

  // The larger the flock, the farther off it flies.
  distance = min(F64(flight.birds.size) / 2500.0, 1.0).sqrt()
  span = (1.5 + picture.camera.unit * 0.09) * mix(1.15, 0.66, distance)

  time = picture.display_time
  air = Airspace(flight, picture.camera, time, picture.wind_clock)
  pen.fill_style = "#14101f"
  for index, bird in flight.birds {
    is_seen_feeding = index % one_seen_feeding_in == 0 or flight.ringed == index
    if time <= bird.takes_off and not is_seen_feeding { continue }
    spot = air.position(bird, picture.survey)
    size = span * (1.0 + 0.25 * bird.place.z)
    flap = (time * 24.0 + F64(index)).sin()
    if not (bird.takes_off < time < bird.lands) {
      draw_resting(pen, spot, size)
    } else if flight.birds.size > most_with_wings {
      draw_speck(pen, spot, size, flap)
    } else {
      draw_winged(pen, spot, size, flap)
    }
  }

  // The ring comes last, or a great flock would bury it.
  if flight.ringed is some(index) {
    draw_ring(
      pen,
      ring_round_bird(picture.camera, air.position(flight.birds[index], picture.survey)),
    )
  }
}

spec fn shapes_drawn() -> Int {
  draw_winged.calls.size + draw_speck.calls.size + draw_resting.calls.size
}

spec fn is_in_sight(flight: Flight, index: Int, time: F64) -> Bool {
  is_feeding = time <= flight.birds[index].takes_off
  not is_feeding or index % one_seen_feeding_in == 0 or flight.ringed == index
}

fn draw_winged(pen: Pen, spot: Point, size: F64, flap: F64) {
  tips = spot.y + (flap * 0.3 - 0.06) * size
  pen.begin_path()
  pen.move_to(spot.x - size * 0.5, tips)
  pen.line_to(spot.x, spot.y - size * 0.17)
  pen.line_to(spot.x + size * 0.5, tips)
  pen.line_to(spot.x, spot.y + size * 0.21)
  pen.fill()
}

fn draw_speck(pen: Pen, spot: Point, size: F64, flap: F64) {
  (width, height) = (size * (0.42 + 0.12 * flap), size * (0.25 - 0.06 * flap))
  pen.fill_rect(spot.x - width / 2.0, spot.y - height / 2.0, width, height)
}

fn draw_resting(pen: Pen, spot: Point, size: F64) {
  pen.fill_rect(spot.x - size * 0.15, spot.y - size * 0.18, size * 0.3, size * 0.38)
  pen.fill_rect(spot.x, spot.y - size * 0.32, size * 0.24, size * 0.16)
}
