// The canvas: the loop that keeps it painted, and the pointer on it.
import browser
import ./game
import ./rules/grid { Tile }
import ./rules/survey { Survey }
import ./scene/camera { Camera }
import ./scene/labels { labels_for }
import ./scene/light { Light }
import ./scene/painter { Painter }
import ./scene/picture { Picture }
import ./scene/space { Point, tile_under }

live labels = labels_for(game.survey, Survey(game.planned_marsh else game.season.marsh))

fn animate(canvas: HTMLCanvasElement) {
  var painter = Painter(canvas.get_context("2d") else return)
  var shown_light = wanted_light(), seconds = 0.0
  var last_frame = await Window.next_frame()
  loop {
    painter.paint(Picture {
      camera: Camera(F64(max(canvas.client_width, 1)), F64(max(canvas.client_height, 1))),
      pixel_ratio: min(window.device_pixel_ratio, 2.0),
      light: shown_light,
      seconds,
      marsh: game.season.marsh,
      survey: game.survey,
      watchers: game.watchers,
      labels: @labels,
      cursor: game.cursor,
      planned_piece: game.planned_marsh.map(_ => game.piece),
      fresh: game.fresh,
    })

    // A hidden tab gets no frames, and shouldn't leap ahead when it comes back.
    now = await Window.next_frame()
    passed = min(now - last_frame, 500.0) / 1000.0
    last_frame = now
    seconds += passed
    game.pass_time(passed)
    shown_light = shown_light.toward(wanted_light(), 1.0 - (-2.5 * passed).exp())
  }
}

// The sun sinks a little with each tile that's laid.
fn wanted_light() -> Light {
  light.morning.toward(
    light.afternoon,
    F64(game.season.laid_today) / F64(game.season.tiles_today()),
  )
}

fn tile_at_pointer(event: PointerEvent) -> Tile? {
  tile_under(try Camera(event.width, event.height).ground_at(Point(event.x, event.y)))
}

pub view Stage() {
  <canvas
    id="marsh"
    role="img"
    aria-label="The marsh"
    on.mount={await animate(element)}
    on.pointermove={game.point_at(tile_at_pointer(event))}
    on.pointerleave={game.point_at(none)}
    on.click={if tile_at_pointer(event) is some(tile) { game.lay(tile) }}
  ></canvas>
}
