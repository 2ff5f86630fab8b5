// Where a bird is on the screen, at each moment of the display.
import ../rules/grid { Tile }
import ../rules/survey { Survey }
import ./camera { Camera }
import ./flight { Bird, Flight, Place, climb_time, dive_time, merge_ends, merge_starts }
import ./reedbed { perch_point }
import ./space { Point, mix, ramp }

// The part of the sky that the display fills, at one moment.
pub type Airspace {
  camera: Camera,
  time: F64,
  wind_clock: F64,
  flock_count: Int,
  // Half the width of the whole cloud, in pixels.
  radius: F64,
  // This gives each size of flock a dance of its own.
  variation: F64,
}

pub fn Airspace.new(flight: Flight, camera: Camera, time: F64, wind_clock: F64) -> Airspace {
  room = min(camera.width * 0.31, camera.horizon() * 0.62)
  count = F64(flight.birds.size)
  Airspace {
    camera,
    time,
    wind_clock,
    flock_count: flight.flock_count,
    radius: room * mix(0.3, 1.0, min(count / 3000.0, 1.0).sqrt()),
    variation: count * 0.37,
  }
}

pub fn Airspace.position(self, bird: Bird, survey: Survey) -> Point {
  claim if @time >= bird.lands {
    identical(result, perch_point(@camera, survey, bird.perch, @wind_clock))
  }

  if @time >= bird.lands { return perch_point(@camera, survey, bird.perch, @wind_clock) }
  if @time <= bird.takes_off { return @camera.project(bird.feeding_spot) }
  if @time < bird.takes_off + climb_time { return @climbing(bird) }
  if @time < bird.lands - dive_time { return @aloft(bird) }
  @diving(bird, perch_point(@camera, survey, bird.perch, @wind_clock))
}

// When the display ends, no bird is left in the air or on the grass.
pub proof fn every_bird_ends_on_its_perch(
  survey: Survey,
  ringed_roost: Tile?,
  camera: Camera,
  wind_clock: F64,
) {
  claim if Flight.new(survey, ringed_roost: ringed_roost) returns flight {
    air = Airspace(flight, camera, flight.ends, wind_clock)
    every bird in flight.birds {
      identical(air.position(bird, survey), perch_point(camera, survey, bird.perch, wind_clock))
    }
  }
}

fn Airspace.climbing(self, bird: Bird) -> Point {
  (from, to) = (@camera.project(bird.feeding_spot), @aloft(bird))
  share = ramp(@time, bird.takes_off, bird.takes_off + climb_time)
  Point(mix(from.x, to.x, share * share), mix(from.y, to.y, share))
}

// The birds pour down through a narrow neck, and then fan out over the reeds.
fn Airspace.diving(self, bird: Bird, perch: Point) -> Point {
  share = ramp(@time, bird.lands - dive_time, bird.lands)
  neck = Point(mix(@cloud_center(0.0).x, perch.x, 0.15), @camera.horizon() * 0.85)
  @aloft(bird).toward(neck, 1.0 - (1.0 - share).powi(3)).toward(perch, share.powi(3))
}

fn Airspace.aloft(self, bird: Bird) -> Point {
  merged = ramp(@time, merge_starts + 0.3 * F64(bird.flock), merge_ends)
  if merged == 0.0 { return @in_own_flock(bird) }
  if merged == 1.0 { return @in_cloud(bird) }
  @in_own_flock(bird).toward(@in_cloud(bird), merged)
}

// Each flock circles in a lane of its own.
fn Airspace.in_own_flock(self, bird: Bird) -> Point {
  lane = @camera.width * 0.9 / F64(@flock_count)
  beat = @time * 1.2 + @variation + F64(bird.flock) * 2.4
  size = min(@radius / F64(@flock_count).sqrt(), lane * 0.3)
  offset = swirl(bird.place, beat)
  x = @camera.width * 0.05 + lane * (F64(bird.flock) + 0.5 + 0.08 * beat.cos())
  y = @camera.horizon() * (0.55 + 0.16 * (beat + 0.3 * bird.place.x).sin())
  Point(x + offset.x * size, y + offset.y * size)
}

fn Airspace.in_cloud(self, bird: Bird) -> Point {
  offset = swirl(bird.place, @time + @variation)
  @cloud_center(0.5 * bird.place.y).moved(offset.x * @radius, offset.y * @radius * 0.72)
}

// Birds that follow the center with some lag stretch the cloud out, and bunch it up at each turn.
fn Airspace.cloud_center(self, lag: F64) -> Point {
  beat = @time + @variation - lag
  sweep = min(@camera.width * 0.47 - @radius * 1.3, @camera.width * 0.2)
  x = @camera.width / 2.0 + sweep * (beat * 0.55).sin()
  Point(x, @camera.horizon() * (0.52 + 0.07 * (beat * 0.93).sin()))
}

// Flattens the ball into a sheet, and then ripples, twists and bends it. Where the sheet is seen
// edge on, the birds pile up into the dark bands that run through a real murmuration.
fn swirl(place: Place, beat: F64) -> Point {
  across = place.y * 0.62
  ripple = 0.3 * (2.6 * place.x + 0.9 * beat).sin() + 0.2 * (3.1 * place.y - 1.1 * beat).sin()
  through = place.z * 0.13 + ripple
  twist = 0.55 * beat + 1.9 * place.x * (0.37 * beat).sin()
  (sine, cosine) = (twist.sin(), twist.cos())
  (up, away) = (across * cosine - through * sine, across * sine + through * cosine)
  x = place.x * (0.85 + 0.2 * (0.61 * beat).sin()) + 0.28 * (2.8 * away + 0.7 * beat).sin()
  Point(x, up + 0.24 * (2.1 * x - 0.8 * beat).sin())
}
