// Puts each frame together from its layers.
import browser
import ../rules/marsh { Marsh }
import ./birds { BirdSheet }
import ./camera { Camera }
import ./flight { Flight }
import ./ground { draw_ground }
import ./light { Color }
import ./marks { draw_marks }
import ./pen { Pen, hidden_pen, prepare }
import ./picture { Picture }
import ./reeds { ReedSheet }
import ./sky { draw_sky }
import ./standing { draw_standing }

pub type Painter {
  screen: Pen,
  // The land has a layer of its own, so that nightfall can darken it and leave the water bright.
  land: Pen,
  // The ground is only drawn again when what it was drawn for has changed.
  ground: Pen,
  ground_drawn_for: (Camera, F64, Marsh)? = none,
  reeds: ReedSheet,
  birds: BirdSheet,
}

pub fn Painter.new(screen: Pen) -> Painter {
  Painter {
    screen,
    land: hidden_pen(),
    ground: hidden_pen(),
    reeds: ReedSheet(),
    birds: BirdSheet(),
  }
}

pub fn Painter.paint(edit self, picture: Picture, flight: Flight) {
  camera = picture.camera
  @refresh_ground(picture)
  @reeds.fit(camera.unit * picture.pixel_ratio * 0.75)
  @paint_land(picture)
  prepare(@screen, camera.width, camera.height, picture.pixel_ratio)
  draw_sky(@screen, camera, picture.light, picture.seconds)
  @screen.draw_image(@land.canvas, 0, 0, camera.width, camera.height)
  @birds.draw(@screen, picture, flight)
  draw_marks(@screen, picture)
}

fn Painter.refresh_ground(edit self, picture: Picture) {
  level = picture.camera.looking_up(0.0)
  wanted = (level, picture.pixel_ratio, picture.marsh)
  if @ground_drawn_for == wanted { return }
  prepare(@ground, level.width, level.height, picture.pixel_ratio)
  draw_ground(@ground, level, picture.marsh)
  @ground_drawn_for = wanted
}

fn Painter.paint_land(self, picture: Picture) {
  (pen, camera) = (@land, picture.camera)
  prepare(pen, camera.width, camera.height, picture.pixel_ratio)
  height = camera.height * camera.land_scale
  pen.draw_image(@ground.canvas, 0, camera.height - height, camera.width, height)
  draw_standing(pen, @reeds, picture)

  pen.global_composite_operation = :source_atop
  pen.fill_style = Color(0x2b1230).css(picture.light.darkness.pow(0.8) * 0.58)
  pen.fill_rect(0, 0, camera.width, camera.height)
  pen.global_composite_operation = :source_over
}
