import ../rules/grid { Tile }
import ../rules/samples { patchy_marsh }
import ../rules/sites { restored_marsh }
import ./space { center_of, tile_under }

const cameras = [Camera(1280.0, 700.0).looking_up(1.0), Camera(390.0, 640.0).looking_up(1.0)]

// A marsh whose flock has at least this many birds, and under twice as many.
fn sample_survey(least_birds: Int) -> Survey {
  restored = Survey(restored_marsh)
  if least_birds <= restored.birds() < least_birds * 2 { return restored }
  for seed in 0..1000 {
    survey = Survey(patchy_marsh(seed))
    if least_birds <= survey.birds() < least_birds * 2 { return survey }
  }

  panic("no sample has such a flock")
}

fn positions(flight: Flight, survey: Survey, camera: Camera, time: F64) -> List<Point> {
  air = Airspace(flight, camera, time, 0.0)
  flight.birds.map(bird => air.position(bird, survey))
}

// How many groups there are from left to right, with clear sky between them.
fn group_count(points: [Point], gap: F64) -> Int {
  xs = points.map(point => point.x).sorted_by(x => x)
  1 + List.filled_by(xs.size - 1, at => xs[at + 1] - xs[at]).count(it => it > gap)
}

test "birds rise from the pastures that feed them, and end on their own perches" {
  survey = sample_survey(each(60, 500, 1500, 3000))
  (flight, camera) = (Flight(survey), cameras[each(0, 1)])
  pastures = flight.birds.map(bird => tile_under(bird.feeding_spot))
  expect not pastures.has(none)
  for tile in grid.all_tiles { expect pastures.count(it => it == tile) <= survey.food[tile] }

  expect positions(flight, survey, camera, 0.0)
    == flight.birds.map(it => camera.project(it.feeding_spot))
  perches = flight.birds.map(bird => perch_point(camera, survey, bird.perch, 0.0))
  expect positions(flight, survey, camera, flight.ends) == perches
  expect flight.landed(flight.ends) == survey.birds()
}

test "separate flocks become one cloud before any bird dives" {
  survey = sample_survey(each(60, 500, 1500, 3000))
  flight = Flight(survey)
  expect flight.flock_count >= 2 and flight.first_dive > merge_ends
  expect group_count(positions(flight, survey, cameras[0], merge_starts), 25.0)
    == flight.flock_count
  expect group_count(positions(flight, survey, cameras[0], merge_ends), 25.0) == 1
}

test "the deepest perches are landed on first" {
  survey = sample_survey(each(1500, 3000))
  depths = Flight(survey).birds.sorted_by(it => it.lands).map(it => survey.depths[it.perch.tile])
  expect depths == depths.sorted().reversed() and depths.first() != depths.last()
}

test "no bird jumps, or leaves the screen" {
  survey = sample_survey(each(60, 1500, 3000))
  (flight, camera) = (Flight(survey), cameras[each(0, 1)])
  for index in 0..flight.birds.size by 29 {
    bird = flight.birds[index]
    var last = camera.project(bird.feeding_spot)
    for frame in 0..26 * 30 {
      next = Airspace(flight, camera, F64(frame) / 30.0, 0.0).position(bird, survey)
      expect next.distance(last) < 35.0
      expect 0.0 < next.x < camera.width and 0.0 < next.y < camera.height
      last = next
    }
  }
}

test "a bird is counted as landed just when it's on its perch" {
  survey = sample_survey(each(60, 3000))
  flight = Flight(survey)
  perches = flight.birds.map(bird => perch_point(cameras[0], survey, bird.perch, 0.0))
  for tenth in 0..=10 {
    time = mix(flight.first_dive, flight.ends, F64(tenth) / 10.0) + 0.001
    spots = positions(flight, survey, cameras[0], time)
    is_perched = List.filled_by(spots.size, index => spots[index] == perches[index])
    expect is_perched.count(it => it) == flight.landed(time)
  }
}
