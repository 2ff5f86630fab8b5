// Points, and the small sums that drawings and motions are made from.
import math { tau }
import ../rules/grid { Tile }

// On the ground, a point is measured in tiles from the middle of the field. On the screen, it's in
// pixels from the top left corner.
pub data Point { x: F64, y: F64 }

pub fn Point.new(x: F64, y: F64) -> Point { Point { x, y } }

pub fn Point.moved(self, x: F64, y: F64) -> Point { Point(@x + x, @y + y) }

// The angle is in whole turns, clockwise from the right.
pub fn Point.along(self, turns: F64, length: F64) -> Point {
  @moved((turns * tau).cos() * length, (turns * tau).sin() * length)
}

pub fn Point.toward(self, other: Point, share: F64) -> Point {
  Point(mix(@x, other.x, share), mix(@y, other.y, share))
}

pub fn Point.distance(self, other: Point) -> F64 { (@x - other.x).hypot(@y - other.y) }

const row_spacing = 0.75.sqrt()

pub const corner_radius = 0.5 / row_spacing
pub const field_width = F64(grid.columns) + 0.5
pub const field_length = F64(grid.rows - 1) * row_spacing + 2.0 * corner_radius

pub fn center_of(tile: Tile) -> Point {
  (column, row) = (grid.column_of(tile), grid.row_of(tile))
  x = F64(column) + 0.5 + F64(row % 2) / 2.0
  y = F64(row) * row_spacing + corner_radius
  Point(x - field_width / 2.0, y - field_length / 2.0)
}

// The tile that a point on the ground is in.
pub fn tile_under(spot: Point) -> Tile? {
  nearest = try grid.all_tiles.min_by(tile => center_of(tile).distance(spot))
  if center_of(nearest).distance(spot) <= corner_radius { nearest } else { none }
}

// Steps of this share of a circle or a loop never line up, so any number of things that are set
// out by them are spread evenly. It's the golden angle, in turns.
pub const golden_step = 0.382

// One of `count` points that cover a tile evenly, as the seeds do a sunflower.
pub fn scattered(tile: Tile, index: Int, count: Int) -> Point {
  radius = 0.46 * ((F64(index) + 0.5) / F64(count)).sqrt()
  center_of(tile).along(noise(tile, count) + F64(index) * golden_step, radius)
}

// How far across the sky one of several clouds or wisps has drifted, from 0 to 1 and round again.
// They start spread out, and each makes from `pace` to twice that many crossings in a second.
pub fn drifted(index: Int, seconds: F64, pace: F64, seed: Int) -> F64 {
  (F64(index) * golden_step + seconds * pace * (1.0 + noise(index, seed))).floor_mod(1.0)
}

pub fn mix(from: F64, to: F64, share: F64) -> F64 { from + (to - from) * share }

// Rises smoothly from 0 to 1 as the value goes from `start` to `end`.
pub fn ramp(value: F64, start: F64, end: F64) -> F64 {
  share = ((value - start) / (end - start)).clamp(0.0, 1.0)
  share * share * (3.0 - 2.0 * share)
}

// A number from 0 to 1 that looks random, and is always the same for the same arguments.
pub fn noise(first: Int, second: Int) -> F64 {
  ((F64(first) * 12.9898 + F64(second) * 78.233 + 1.0).sin() * 43758.5453).floor_mod(1.0)
}
