// The canvas, and the loop that keeps it painted.
import browser
import ./rules/sites { Site }
import ./rules/survey { Survey }
import ./scene/camera { Camera }
import ./scene/light
import ./scene/painter { Painter }
import ./scene/picture { Picture }

fn animate(canvas: HTMLCanvasElement) {
  var painter = Painter(canvas.get_context("2d") else return)
  marsh = Site.meadow.first_marsh()
  loop {
    now = await Window.next_frame()
    painter.paint(Picture {
      camera: Camera(F64(max(canvas.client_width, 1)), F64(max(canvas.client_height, 1))),
      pixel_ratio: min(window.device_pixel_ratio, 2.0),
      light: light.morning,
      seconds: now / 1000.0,
      marsh,
      survey: Survey(marsh),
      watchers: [],
    })
  }
}

pub view Stage() {
  <canvas id="marsh" role="img" aria-label="The marsh" on.mount={await animate(element)}></canvas>
}
