// The few strokes that all the drawings share.
import browser
import math { tau }
import ./light { Color }
import ./space { Point }

pub type Pen = CanvasRenderingContext2D

// Clears a canvas, and sets it up to be drawn on in CSS pixels.
pub fn prepare(pen: Pen, width: F64, height: F64, pixel_ratio: F64) {
  across = (width * pixel_ratio).ceil().to_int_clamped(1, 16384)
  down = (height * pixel_ratio).ceil().to_int_clamped(1, 16384)
  if pen.canvas.width != across { pen.canvas.width = across }
  if pen.canvas.height != down { pen.canvas.height = down }
  pen.set_transform(F64(across) / width, 0, 0, F64(down) / height, 0, 0)
  pen.clear_rect(0, 0, width, height)
}

pub fn fill_oval(pen: Pen, color: Str, center: Point, half_width: F64, half_height: F64) {
  pen.fill_style = color
  pen.begin_path()
  pen.ellipse(center.x, center.y, half_width, half_height, 0, 0, tau)
  pen.fill()
}

// An oval that fades to nothing at its edge.
pub fn fill_haze(
  pen: Pen,
  color: Color,
  opacity: F64,
  center: Point,
  half_width: F64,
  half_height: F64,
) {
  pen.save()
  pen.transform(half_width, 0, 0, half_height, center.x, center.y)
  haze = pen.create_radial_gradient(0, 0, 0, 0, 0, 1)
  haze.add_color_stop(0, color.css(opacity))
  haze.add_color_stop(0.45, color.css(opacity * 0.65))
  haze.add_color_stop(1, color.css(0.0))
  pen.fill_style = haze
  pen.fill_rect(-1, -1, 2, 2)
  pen.restore()
}

pub fn add_line(pen: Pen, from: Point, to: Point) {
  pen.move_to(from.x, from.y)
  pen.line_to(to.x, to.y)
}

pub fn add_polygon(pen: Pen, corners: [Point]) {
  for index, corner in corners {
    if index == 0 { pen.move_to(corner.x, corner.y) } else { pen.line_to(corner.x, corner.y) }
  }

  pen.close_path()
}

pub fn fill_path(pen: Pen, color: Str, add_shapes: fn()) {
  pen.fill_style = color
  pen.begin_path()
  add_shapes()
  pen.fill()
}

pub fn stroke_path(pen: Pen, color: Str, width: F64, add_lines: fn()) {
  pen.stroke_style = color
  pen.line_width = width
  pen.line_cap = :round
  pen.line_join = :round
  pen.begin_path()
  add_lines()
  pen.stroke()
}

// Draws something whose own origin is at `foot`, and whose own unit is `scale` pixels.
pub fn draw_at(pen: Pen, foot: Point, scale: F64, draw: fn()) {
  pen.save()
  pen.transform(scale, 0, 0, scale, foot.x, foot.y)
  draw()
  pen.restore()
}
