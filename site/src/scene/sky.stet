// Draws the sky, the far skyline, and the reflection that shows through wherever there's water.
import browser
import ../rules/weather { Weather }
import ./camera { Camera }
import ./light { Color, Light }
import ./moon { draw_moon }
import ./pen { Pen, add_line, add_polygon, draw_at, fill_haze, fill_oval, fill_path, stroke_path }
import ./space { Point, drifted, noise, ramp }

pub fn draw_sky(pen: Pen, camera: Camera, light: Light, weather: Weather?, seconds: F64) {
  horizon = camera.horizon() / camera.height
  peat = Color(0x2f7390).toward(light.low_sky, light.darkness.sqrt())
  wash = pen.create_linear_gradient(0, 0, 0, camera.height)
  wash.add_color_stop(0, light.high_sky.css())
  wash.add_color_stop(horizon * 0.6, light.middle_sky.css())
  wash.add_color_stop(horizon, light.low_sky.css())
  wash.add_color_stop(space.mix(horizon, 1.0, 0.1), light.middle_sky.toward(peat, 0.3).css())
  wash.add_color_stop(1, light.high_sky.toward(peat, 0.5 + 0.2 * light.darkness).css())
  pen.fill_style = wash
  pen.fill_rect(0, 0, camera.width, camera.height)

  starlight = ramp(light.darkness, 0.78, 1.0)
  if weather != :flood and weather != :fog { draw_stars(pen, camera, starlight, seconds) }
  if weather is none { draw_moon(pen, camera, starlight) }
  if weather != :flood { draw_sun(pen, camera, light) }
  match weather {
    some(:flood) => draw_rain_clouds(pen, camera, light, seconds)
    some(:gale) => draw_racing_clouds(pen, camera, light, seconds)
    else => draw_clouds(pen, camera, light, seconds)
  }

  draw_skyline(pen, camera, light, if weather == :gale { seconds * 20.0 } else { seconds })
}

fn draw_stars(pen: Pen, camera: Camera, brightness: F64, seconds: F64) {
  if brightness == 0.0 { return }
  for star in 0..70 {
    spot = Point(noise(star, 1) * camera.width, noise(star, 2) * camera.horizon() * 0.75)
    twinkle = 0.6 + 0.3 * (seconds * 1.5 + F64(star)).sin()
    radius = 0.5 + noise(star, 3) * 0.8
    fill_oval(pen, Color(0xfff8e6).css(brightness * twinkle), spot, radius, radius)
  }
}

fn draw_sun(pen: Pen, camera: Camera, light: Light) {
  horizon = camera.horizon()
  sun = Point(camera.width * 0.8, horizon * (1.0 - light.sun_height))
  reach = 140.0 + camera.unit * 2.4
  core = Color(0xfffdf0).toward(Color(0xffe2a0), light.darkness)
  halo = core.toward(light.low_sky, 0.6)
  glow = pen.create_radial_gradient(sun.x, sun.y, 0, sun.x, sun.y, reach)
  glow.add_color_stop(0.065, core.css())
  glow.add_color_stop(0.075, core.css(0.55))
  glow.add_color_stop(0.35, halo.css(0.25))
  glow.add_color_stop(1, halo.css(0.0))
  pen.fill_style = glow
  pen.fill_rect(sun.x - reach, 0, reach * 2.0, horizon)
}

fn draw_clouds(pen: Pen, camera: Camera, light: Light, seconds: F64) {
  color = Color(0xffffff).toward(light.low_sky, light.darkness).css(0.2 - 0.12 * light.darkness)
  for cloud in 0..7 {
    size = camera.unit * (0.9 + noise(cloud, 4))
    drift = drifted(cloud, seconds, 0.002, 5)
    x = space.mix(-2.0 * size, camera.width + 2.0 * size, drift)
    middle = Point(x, camera.horizon() * (0.25 + 0.09 * F64(cloud)))
    for streak in 0..4 {
      spot = middle.moved((noise(cloud, streak) - 0.5) * size * 1.4, F64(streak) * size * 0.035)
      fill_oval(pen, color, spot, size * (0.6 + 0.15 * F64(streak)), size * 0.045)
    }
  }
}

fn draw_rain_clouds(pen: Pen, camera: Camera, light: Light, seconds: F64) {
  (dark, pale) =
    (light.high_sky.toward(Color(0x39445a), 0.3), light.middle_sky.toward(light.low_sky, 0.6))
  for cloud in 0..12 {
    size = max(camera.width, camera.height) * (0.13 + 0.1 * noise(cloud, 4))
    drift = drifted(cloud, seconds, 0.006, 5)
    middle =
      Point(space.mix(-size, camera.width + size, drift), camera.horizon() * 0.06 * F64(cloud))
    fill_haze(pen, if cloud % 3 == 2 { pale } else { dark }, 0.5, middle, size, size * 0.16)
  }
}

// Each is a round head, with a tail that the wind has torn into streaks.
fn draw_racing_clouds(pen: Pen, camera: Camera, light: Light, seconds: F64) {
  pale = Color(0xffffff).toward(light.low_sky, light.darkness.sqrt())
  for cloud in 0..11 {
    color =
      (if cloud % 2 == 0 { pale } else { light.high_sky.toward(Color(0x48506a), 0.3) }).css(0.16)
    size = max(camera.width, camera.height) * (0.05 + 0.05 * noise(cloud, 4))
    drift = drifted(cloud, seconds, 0.09, 5)
    x = space.mix(-2.0 * size, camera.width + 3.0 * size, drift)
    head = Point(x, camera.horizon() * (0.08 + 0.068 * F64(cloud)))
    for streak in 0..6 {
      lag = F64(streak) / 5.0
      spot = head.moved(-lag * size * 1.2, (noise(cloud, streak) - 0.3) * size * 0.22)
      fill_oval(pen, color, spot, size * (0.5 + lag), size * (0.15 - 0.125 * lag))
    }
  }
}

fn draw_skyline(pen: Pen, camera: Camera, light: Light, seconds: F64) {
  ink = Color(0x4f6f68).toward(Color(0x1d1a36), light.darkness)
  draw_woods(pen, camera, ink.toward(light.low_sky, 0.68 - 0.15 * light.darkness).css(), 0.2, 6)
  near = ink.toward(light.low_sky, 0.35 - 0.22 * light.darkness).css()
  draw_woods(pen, camera, near, 0.11, 7)
  foot = Point(camera.width * 0.13, camera.horizon())
  draw_at(pen, foot, camera.unit * 0.62, () => draw_windpump(pen, near, seconds))
}

fn draw_woods(pen: Pen, camera: Camera, color: Str, height: F64, seed: Int) {
  spacing = camera.unit * 0.17
  for tree in 0..=(camera.width / spacing).to_int_clamped(0, 400) {
    copse = 0.75 + 0.6 * (F64(tree) * 0.23 + F64(seed) * 2.0).sin()
    tall = camera.unit * height * (0.3 + copse * (0.5 + 0.7 * noise(tree, seed)))
    fill_oval(pen, color, Point(F64(tree) * spacing, camera.horizon()), spacing, tall)
  }
}

// This is the pump that drained the field.
fn draw_windpump(pen: Pen, color: Str, seconds: F64) {
  hub = Point(0.0, -0.85)
  tower = [Point(-0.22, 0.0), Point(-0.11, -0.85), Point(0.11, -0.85), Point(0.22, 0.0)]
  fill_path(pen, color, () => add_polygon(pen, tower))
  fill_oval(pen, color, hub, 0.15, 0.11)
  for sail in 0..4 {
    turns = F64(sail) / 4.0 + 0.1 + seconds * 0.02
    (root, tip) = (hub.along(turns, 0.2), hub.along(turns, 0.66))
    cloth = [root, tip, tip.along(turns + 0.25, 0.12), root.along(turns + 0.25, 0.1)]
    stroke_path(pen, color, 0.03, () => add_line(pen, hub, tip))
    fill_path(pen, color, () => add_polygon(pen, cloth))
  }
}
