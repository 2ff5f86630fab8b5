// Where each reed stands, and where each perch is on it. The reeds and the birds are both drawn
// from this, so a bird comes down on a stem that's really there.
import ../rules/grid { Tile }
import ../rules/roosting { Perch }
import ../rules/survey { Survey, most_perches }
import ./camera { Camera }
import ./space { Point, noise, scattered }

pub const clumps_per_tile = 10
pub const stems_per_clump = 6

// Each upright shape of clump has a bowed one, for a gale.
const upright_shapes = 4
pub const clump_shapes = 2 * upright_shapes

// A clump on the screen. Its top is blown sideways by `lean` times its height.
pub data Clump { foot: Point, height: F64, lean: F64, shape: Int }

// Reeds that have more perches are taller.
pub fn clump_at(camera: Camera, survey: Survey, tile: Tile, index: Int, seconds: F64) -> Clump {
  spot = scattered(tile, index, clumps_per_tile)
  height = 0.36 + 0.36 * (F64(survey.perches[tile]) / F64(most_perches)).sqrt()
  upright = Clump {
    foot: camera.project(spot),
    height: height * camera.scale_at(spot),
    lean: 0.05 + 0.07 * (seconds * 1.3 - spot.x * 0.9 + spot.y * 0.5).sin(),
    shape: (tile + index) % upright_shapes,
  }

  if survey.weather != :gale { return upright }
  gust = (seconds * 4.5 - spot.x * 1.1 + spot.y * 0.5).sin()
  Clump {
    ..upright,
    height: upright.height * (0.86 - 0.05 * gust),
    lean: 0.62 + 0.16 * gust,
    shape: upright.shape + upright_shapes,
  }
}

// A point that's some share of the way up a stem, in a clump whose height is 1.
pub fn along_stem(shape: Int, stem: Int, share: F64) -> Point {
  spread = (F64(stem) + 0.3 * noise(shape, stem)) / F64(stems_per_clump - 1) - 0.53
  height = 0.74 + 0.24 * noise(stem, shape + 9)
  bow = if shape < upright_shapes { 0.0 } else { 0.6 * share * (share - 1.0) }
  Point(spread * (0.3 + 0.36 * share * share) + bow, -height * share)
}

// Every stem on a tile has one bird before any has a second, lower down.
pub fn perch_point(camera: Camera, survey: Survey, perch: Perch, seconds: F64) -> Point {
  clump = clump_at(camera, survey, perch.tile, perch.seat % clumps_per_tile, seconds)
  stem = perch.seat / clumps_per_tile % stems_per_clump
  rung = perch.seat / clumps_per_tile / stems_per_clump
  grip = along_stem(clump.shape, stem, 0.86 - 0.17 * F64(rung))
  clump.foot.moved((grip.x - grip.y * clump.lean) * clump.height, grip.y * clump.height)
}
