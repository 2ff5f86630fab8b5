// Puts each frame together from its layers.
import browser
import ../rules/marsh { Marsh }
import ../rules/weather { Weather }
import ./air { draw_air }
import ./birds { draw_birds }
import ./camera { Camera }
import ./covers { draw_covers }
import ./flight { Flight }
import ./ground { draw_ground }
import ./hidden { hidden_pen }
import ./light { Color }
import ./marks { draw_marks }
import ./pen { Pen, prepare }
import ./picture { FreshTile, Picture }
import ./reeds { ReedSheet }
import ./sky { draw_sky }
import ./space { ramp }
import ./standing { draw_standing }

// Each hidden canvas remembers what it was drawn for, and is only drawn again when that changes.
data GroundState {
  camera: Camera,
  pixel_ratio: F64,
  marsh: Marsh,
  weather: Weather?,
  canvases_restored: Int,
}

// The land is drawn over the ground, so it's also drawn again whenever the ground is.
data LandState { camera: Camera, wind_clock: F64, darkness: F64, fresh: FreshTile? }

// The land lies still during the display, which leaves each frame's time to the birds.
pub type Painter {
  screen: Pen,
  // The land has a layer of its own, so that nightfall can darken it and leave the water bright.
  land: Pen,
  land_drawn_for: LandState? = none,
  ground: Pen,
  ground_drawn_for: GroundState? = none,
  reeds: ReedSheet,
}

pub fn Painter.new(screen: Pen) -> Painter {
  Painter { screen, land: hidden_pen(), ground: hidden_pen(), reeds: ReedSheet() }
}

pub fn Painter.paint(edit self, picture: Picture, flight: Flight) {
  camera = picture.camera
  @refresh_ground(picture)
  @reeds.fit(camera.unit * picture.pixel_ratio * 0.75)
  @refresh_land(picture)
  prepare(@screen, camera.width, camera.height, picture.pixel_ratio)
  draw_sky(@screen, camera, picture.light, picture.survey.weather, picture.sky_clock)
  @screen.draw_image(@land.canvas, 0, 0, camera.width, camera.height)
  draw_air(@screen, picture)
  draw_birds(@screen, picture, flight)
  draw_marks(@screen, picture)
}

fn Painter.refresh_ground(edit self, picture: Picture) {
  level = picture.camera.looking_up(0.0)
  wanted = GroundState {
    camera: level,
    pixel_ratio: picture.pixel_ratio,
    marsh: picture.marsh,
    weather: picture.survey.weather,
    canvases_restored: hidden.canvases_restored,
  }

  if @ground_drawn_for == wanted { return }
  @ground_drawn_for = wanted
  @land_drawn_for = none

  prepare(@ground, level.width, level.height, picture.pixel_ratio)
  draw_ground(@ground, level, picture.marsh)
  draw_covers(@ground, level, picture.marsh, picture.survey.weather)
}

fn Painter.refresh_land(edit self, picture: Picture) {
  (pen, camera, darkness) = (@land, picture.camera, picture.light.darkness.round_to(2))
  wanted = LandState { camera, wind_clock: picture.wind_clock, darkness, fresh: picture.fresh }
  if @land_drawn_for == wanted { return }
  @land_drawn_for = wanted

  prepare(pen, camera.width, camera.height, picture.pixel_ratio)
  height = camera.height * camera.land_scale
  pen.draw_image(@ground.canvas, 0, camera.height - height, camera.width, height)
  draw_standing(pen, @reeds, picture)

  pen.global_composite_operation = :source_atop

  // Rime and ice stay pale and blue as the light goes.
  (twilight, depth) = if picture.survey.weather == :frost {
    (0x2a2c88, 0.42)
  } else {
    (0x2b1230, 0.58)
  }

  shade = Color(twilight).toward(Color(0x101446), ramp(darkness, 0.7, 1.0))
  pen.fill_style = shade.css(darkness.pow(0.8) * depth)
  pen.fill_rect(0, 0, camera.width, camera.height)
  pen.global_composite_operation = :source_over
}
