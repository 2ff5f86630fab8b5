// The plan of an evening's display: where each bird starts, whom it flies with, and when it lands.
// A bird's position follows from this and the time alone, so a display can be skipped or shown
// again, and no bird can be left in the air.
import random { Rng }
import ../rules/grid { Tile }
import ../rules/roosting { Perch, settle, will_take }
import ../rules/survey { Survey }
import ./space { Point, center_of, mix }

// All the times here are seconds from the start of the display.
pub const climb_time = 2.2
pub const merge_starts = 5.5
pub const merge_ends = 9.5
pub const dive_time = 2.0

// A bird's place in its flock, which is a ball of radius 1 until the swirling stretches it.
pub data Place { x: F64, y: F64, z: F64 }

pub data Bird {
  feeding_spot: Point,
  flock: Int,
  place: Place,
  takes_off: F64,
  lands: F64,
  perch: Perch,
}

pub type Flight {
  pub readonly birds: List<Bird>,
  // Which of the birds has the ring, if one does.
  pub readonly ringed: Int?,
  pub readonly flock_count: Int,
  pub readonly first_dive: F64,
  pub readonly ends: F64,
}

pub type Act = rising | merging | swirling | dropping

// The cloud swirls for `encore` seconds more than usual. The ringed starling is bound for
// `ringed_roost`.
pub fn Flight.new(survey: Survey, encore: F64 = 0.0, ringed_roost: Tile? = none) -> Flight {
  // The display has just the birds that were counted, and each is bound for a perch of its own.
  claim result.birds.size == survey.birds()
  claim every index in 0..result.birds.size {
    result.birds[index].perch == settle(survey, ringed_roost)[index]
  }

  claim every later in 0..result.birds.size {
    every earlier in 0..later { result.birds[earlier].perch != result.birds[later].perch }
  }

  // One of those birds has the ring, if her roost will take her, and it's bound for that roost.
  claim if ringed_roost is some(tile) and will_take(survey, tile) { result.ringed is not none }
  claim if result.ringed is some(index) {
    0 <= index < result.birds.size
      and ringed_roost == result.birds[index].perch.tile
      and result.birds[index].perch.seat == 0
  }

  // Each bird takes off, and has landed by the end. Only the first screen's cloud has an encore.
  claim every bird in result.birds {
    if encore == 0.0 {
      bird.takes_off < merge_starts and merge_ends < bird.lands <= result.ends
    }
  }

  perches = settle(survey, ringed_roost)
  pastures = feeding_places(survey)
  count = perches.size

  // A larger flock puts on a longer show.
  grandeur = min(F64(count) / 2500.0, 1.0).sqrt()
  first_dive = merge_ends + mix(1.0, 9.0, grandeur) + encore
  ends = if count == 0 { 3.0 } else { first_dive + dive_time + mix(1.5, 4.5, grandeur) }
  flock_count = min(2 + count / 400, 5)

  // Within these ranges, rounding can't carry a landing past the end.
  prove count <= 100_000
  prove 0.0 <= grandeur <= 1.01
  prove if encore == 0.0 and count > 0 {
    10.0 <= first_dive + dive_time <= ends - 1.0 and ends <= 100.0
  }

  var rng = random.new(count)
  birds = List.filled_by(count, index => Bird {
    feeding_spot: spot_on(pastures[index * pastures.size / count], edit rng),
    flock: index * flock_count / count,
    place: place_in_ball(edit rng),
    takes_off: 0.2 + 1.2 * rng.float(),
    // The deepest perches come first in the list, so they're seen to fill first.
    lands: landing_time(index, count, first_dive + dive_time, ends),
    perch: perches[index],
  })

  ringed = if ringed_roost is some(tile) { perches.find(Perch { tile, seat: 0 }) } else { none }
  Flight { birds, ringed, flock_count, first_dive, ends }
}

// The birds land at even intervals.
fn landing_time(index: Int, count: Int, first: F64, ends: F64) -> F64 {
  claim if 0 <= index < count <= 100_000 and 10.0 <= first <= ends - 1.0 and ends <= 100.0 {
    merge_ends < result <= ends
  }

  mix(first, ends, F64(index) / F64(count))
}

// Each pasture, from left to right, once for every bird that it can feed.
fn feeding_places(survey: Survey) -> List<Tile> {
  grid.all_tiles.sorted_by(grid.column_of).flat_map(tile => List.filled(survey.food[tile], tile))
}

fn spot_on(tile: Tile, edit rng: Rng) -> Point {
  center_of(tile).along(rng.float(), 0.44 * rng.float().sqrt())
}

fn place_in_ball(edit rng: Rng) -> Place {
  (x, y, z) = (rng.normal(), rng.normal(), rng.normal())
  scale = rng.float().cbrt() / x.hypot(y).hypot(z)
  Place { x: x * scale, y: y * scale, z: z * scale }
}

pub fn Flight.landed(self, time: F64) -> Int { @birds.count(bird => bird.lands <= time) }

pub fn Flight.act(self, time: F64) -> Act {
  if time < merge_starts { return :rising }
  if time < merge_ends { return :merging }
  if time < @first_dive { :swirling } else { :dropping }
}
