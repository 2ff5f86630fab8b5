// Draws the weather that's in the air. It goes under the birds and the labels, so it hides none.
import browser
import math { tau }
import ../rules/grid
import ./light { Color }
import ./pen { Pen, add_line, fill_haze, stroke_path }
import ./picture { Picture }
import ./space { Point, drifted, mix, noise, scattered }

pub fn draw_air(pen: Pen, picture: Picture) {
  weather = picture.survey.weather else return
  pale = Color(0xf6fafc).toward(picture.light.low_sky, picture.light.darkness * 0.75)
  match weather {
    :frost => draw_glitter(pen, picture)
    :flood => {
      draw_rain_rings(pen, picture, pale)
      draw_rain(pen, picture, pale)
    }
    :gale => draw_gusts(pen, picture, pale)
    :fog => draw_mist(pen, picture, pale)
  }
}

fn draw_glitter(pen: Pen, picture: Picture) {
  camera = picture.camera
  stroke_path(pen, "rgb(255 255 255 / 0.85)", 1.0, () => {
    for spark in 0..(camera.width * camera.height / 8000.0).to_int_clamped(0, 120) {
      nearness = noise(spark, 31)
      spot = Point(noise(spark, 32) * camera.width, mix(camera.horizon(), camera.height, nearness))
      reach = (1.5 + 2.5 * nearness) * (picture.sky_clock * 1.4 + F64(spark)).sin()
      if reach <= 0.0 { continue }
      add_line(pen, spot.moved(-reach, 0.0), spot.moved(reach, 0.0))
      add_line(pen, spot.moved(0.0, -reach), spot.moved(0.0, reach))
    }
  })
}

fn draw_rain(pen: Pen, picture: Picture, color: Color) {
  camera = picture.camera
  stroke_path(pen, color.css(0.42), 1.0, () => {
    for drop in 0..(camera.width / 4.0).to_int_clamped(0, 500) {
      nearness = noise(drop, 33)
      fallen = (noise(drop, 34) + picture.sky_clock * (0.8 + 0.7 * nearness)).floor_mod(1.0)
      y = mix(-30.0, camera.height, fallen)
      top = Point((noise(drop, 35) * camera.width + 0.2 * y).floor_mod(camera.width), y)
      length = 8.0 + 16.0 * nearness
      add_line(pen, top, top.moved(0.2 * length, length))
    }
  })
}

fn draw_rain_rings(pen: Pen, picture: Picture, color: Color) {
  camera = picture.camera
  for tile in grid.all_tiles {
    if picture.survey.land.ground[tile] != :water { continue }
    for ring in 0..2 {
      spot = scattered(tile, ring, 4)
      age = (noise(tile, ring) + picture.sky_clock * 0.8).floor_mod(1.0)
      (middle, radius) = (camera.project(spot), camera.scale_at(spot) * 0.17 * age)
      stroke_path(pen, color.css(0.7 * (1.0 - age)), 1.0, () => {
        pen.ellipse(middle.x, middle.y, radius, radius * 0.45 * camera.land_scale, 0, 0, tau)
      })
    }
  }
}

fn draw_gusts(pen: Pen, picture: Picture, color: Color) {
  camera = picture.camera
  stroke_path(pen, color.css(0.35), 1.0, () => {
    for gust in 0..28 {
      length = camera.unit * (0.8 + 1.4 * noise(gust, 36))
      blown = (noise(gust, 37) + picture.sky_clock * (0.4 + 0.3 * noise(gust, 38))).floor_mod(1.0)
      (x, y) = (mix(-length, camera.width, blown), camera.height * mix(0.2, 1.0, noise(gust, 39)))
      pen.move_to(x, y)
      pen.quadratic_curve_to(x + length * 0.6, y + length * 0.05, x + length, y - length * 0.06)
    }
  })
}

// The mist is thickest beyond the field, and only wisps of it drift over the tiles.
fn draw_mist(pen: Pen, picture: Picture, color: Color) {
  camera = picture.camera
  land = camera.height - camera.horizon()
  top = camera.horizon() - land * 0.25
  bank = pen.create_linear_gradient(0, top, 0, camera.height)
  for (share, opacity) in [(0.0, 0.0), (0.12, 0.6), (0.22, 0.88), (0.36, 0.34), (1.0, 0.12)] {
    bank.add_color_stop(share, color.css(opacity))
  }

  pen.fill_style = bank
  pen.fill_rect(0, top, camera.width, camera.height - top)
  for wisp in 0..10 {
    size = camera.width * (0.18 + 0.14 * noise(wisp, 40))
    drift = drifted(wisp, picture.sky_clock, 0.006, 41)
    middle =
      Point(mix(-size, camera.width + size, drift), camera.horizon() + land * 0.1 * F64(wisp))
    fill_haze(pen, color, 0.45, middle, size, land * 0.08)
  }
}
