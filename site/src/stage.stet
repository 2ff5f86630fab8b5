// The canvas, and the loop that keeps it painted.
import browser
import ./game
import ./keys
import ./mood { camera_for }
import ./pointer
import ./rules/survey { Survey }
import ./scene/labels { labels_for }
import ./scene/painter { Painter }
import ./scene/picture { Picture }

live labels = labels_for(game.survey, Survey(game.planned_marsh else game.marsh, game.weather))

// Whether the latest frame showed the field turned. The arrow keys go by it.
var is_turned = false

fn picture_for(canvas: HTMLCanvasElement) -> Picture {
  Picture {
    camera: camera_for(F64(canvas.client_width), F64(canvas.client_height)),
    pixel_ratio: min(window.device_pixel_ratio, 2.0),
    light: mood.shown.light,
    sky_clock: mood.shown.sky_clock,
    wind_clock: mood.shown.wind_clock,
    display_time: game.display_time,
    marsh: game.marsh,
    survey: game.survey,
    watchers: game.watchers,
    labels: if game.phase == :day { @labels } else { [] },
    ringed_tile: game.ringed_tile,
    cursor: game.cursor,
    planned_piece: game.planned_marsh.map(_ => game.piece),
    fresh: game.fresh,
  }
}

fn animate(canvas: HTMLCanvasElement) {
  var painter = Painter(canvas.get_context("2d") else return)
  var last_frame = await Window.next_frame()
  loop {
    picture = picture_for(canvas)
    painter.paint(picture, game.flight)
    @is_turned = picture.camera.is_turned
    pointer.follow_field(picture.camera)

    // A hidden tab gets no frames, and shouldn't leap ahead when it comes back.
    now = await Window.next_frame()
    passed = min(now - last_frame, 500.0) / 1000.0
    last_frame = now
    pass_time(passed)
  }
}

// For someone who has asked for less motion, the birds only fly when they're called.
fn pass_time(seconds: F64) {
  if Window.matches_media("(prefers-reduced-motion: reduce)") {
    if game.phase != :welcome { game.pass_time(seconds) }
    mood.settle()
  } else {
    game.pass_time(seconds)
    mood.drift(seconds)
  }
}

pub view Stage() {
  <div
    class="stage"
    role="presentation"
    on.pointerdown={pointer.press(event)}
    on.pointermove={pointer.move_to(event)}
    on.pointerup={pointer.lift(event)}
    on.pointerleave={pointer.leave(event)}
    on.click={pointer.click(event)}
    on.contextmenu={if event.touch { event.prevent_default() }}
  >
    <canvas
      role="application"
      aria-label="The marsh"
      tabindex="0"
      autofocus={game.phase == :day}
      on.mount={await animate(element)}
      on.keydown={
        if event.key.starts_with("Arrow") { pointer.stop_steering() }
        keys.press_on_marsh(event, @is_turned)
      }
    ></canvas>
  </div>
}
