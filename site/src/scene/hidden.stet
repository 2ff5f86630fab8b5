// Canvases that are never shown, for drawings that are made once and copied many times.
import browser
import ./pen { Pen }

// When the browser resets its graphics, it gives each canvas back blank. So a drawing only lasts as
// long as this count stays the same.
pub var canvases_restored = 0

pub fn hidden_pen() -> Pen {
  canvas = document.create_element("canvas")
  canvas.on_contextrestored(_ => @canvases_restored += 1)
  canvas.get_context("2d") else panic("there's no 2D canvas")
}
