// Shows the field in perspective, with room for the sky above it.
import ./space { Point, field_length, field_width }

// How quickly things shrink with distance.
const perspective = 0.03

pub type Camera {
  pub readonly width: F64,
  pub readonly height: F64,
  // On an upright screen the field is seen from its end, which makes the tiles larger.
  pub readonly is_turned: Bool,
  // The width of the nearest tiles, in pixels.
  pub readonly unit: F64,
  // How much of its usual height the land takes up. It's less at dusk, when we look at the sky.
  pub readonly land_scale: F64 = 1.0,
  near_edge: F64,
  tilt: F64,
}

pub fn Camera.new(width: F64, height: F64) -> Camera {
  is_turned = height > width * 1.1
  (across, away) = if is_turned { (field_length, field_width) } else { (field_width, field_length) }
  shown_length = away / (1.0 + away * perspective)
  room = height * 0.57
  unit = min(width / (across + 0.4), room / shown_length / 0.56)
  tilt = min(room / shown_length / unit, 0.9)
  Camera { width, height, is_turned, unit, near_edge: away / 2.0, tilt }
}

pub fn Camera.looking_up(self, share: F64) -> Camera {
  Camera { ..self, land_scale: space.mix(1.0, 0.58, share) }
}

fn Camera.facing(self, spot: Point) -> Point {
  if @is_turned { Point(-spot.y, spot.x) } else { spot }
}

fn Camera.bottom_margin(self) -> F64 { @unit * 0.25 }

// How many pixels wide a tile would be at this point on the ground.
pub fn Camera.scale_at(self, spot: Point) -> F64 {
  @unit / (1.0 + (@near_edge - @facing(spot).y) * perspective)
}

pub fn Camera.project(self, spot: Point) -> Point {
  (faced, scale) = (@facing(spot), @scale_at(spot))
  rise = @bottom_margin() + (@near_edge - faced.y) * scale * @tilt
  Point(@width / 2.0 + faced.x * scale, @height - rise * @land_scale)
}

pub fn Camera.horizon(self) -> F64 {
  away = 2.0 * @near_edge + 1.1
  rise = @bottom_margin() + away * @unit * @tilt / (1.0 + away * perspective)
  @height - rise * @land_scale
}

// The point on the ground that shows at this pixel, or none for the sky.
pub fn Camera.ground_at(self, pixel: Point) -> Point? {
  if pixel.y <= @horizon() { return none }
  shown = ((@height - pixel.y) / @land_scale - @bottom_margin()) / (@unit * @tilt)
  away = shown / (1.0 - shown * perspective)
  (x, y) = ((pixel.x - @width / 2.0) * (1.0 + away * perspective) / @unit, @near_edge - away)
  if @is_turned { Point(y, -x) } else { Point(x, y) }
}
