// The moon, and its place among a night's words. The canvas can't see where the styles put those
// words, so these numbers go by the kinds of window in windows.css, at 16 pixels to a rem. If the
// styles move the words, layout.tests finds the moon under them.
import browser
import math { pi }
import ./camera { Camera }
import ./light { Color }
import ./pen { Pen, draw_at, fill_path }
import ./space { Point }

// An `upright-phone` window is under 35rem wide, and a `narrow` one is under 44rem, or about this.
const upright_phone_width = 560.0
const narrow_width = 700.0

// A `low` window is under 30rem high, which leaves about this much for the canvas above the dock.
const low_canvas_height = 400.0

// In a low window that's `spread`, banner.css puts the banner in the corners, and report.css brings
// the report to the top. This is from the top middle to the gap between the two.
const beside_heading = Point(-125.0, 30.0)

pub fn moon_middle(camera: Camera) -> Point {
  if camera.width >= upright_phone_width and camera.height < low_canvas_height {
    beside_heading.moved(camera.width / 2.0, 0.0)
  } else if camera.width < narrow_width {
    // The words fill the sky's width, but report.css leaves a strip above the skyline.
    Point(camera.width * 0.3, camera.horizon() - 2.0 * moon_radius(camera))
  } else {
    // This is below the banner, and to the left of the report.
    Point(camera.width * 0.2, camera.horizon() * 0.68)
  }
}

pub fn moon_radius(camera: Camera) -> F64 { 8.0 + camera.unit * 0.14 }

// The moon is a thin crescent, lit from the side where the sun went down.
pub fn draw_moon(pen: Pen, camera: Camera, brightness: F64) {
  draw_at(pen, moon_middle(camera), moon_radius(camera), () => {
    fill_path(pen, Color(0xfff3d0).css(brightness), () => {
      pen.ellipse(0, 0, 1, 1, 0.5, -pi / 2.0, pi / 2.0)
      pen.ellipse(0, 0, 0.55, 1, 0.5, pi / 2.0, -pi / 2.0, true)
    })
  })
}
