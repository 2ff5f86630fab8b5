// The canvas: the loop that keeps it painted, and the pointer on it.
import browser
import ./game
import ./keys
import ./rules/grid { Tile }
import ./rules/survey { Survey }
import ./rules/touch { Touch }
import ./scene/camera { Camera }
import ./scene/labels { labels_for }
import ./scene/light { Light, afterglow, afternoon, morning, night, sunset }
import ./scene/painter { Painter }
import ./scene/picture { Picture }
import ./scene/space { Point, ramp, tile_under }

live labels = labels_for(game.survey, Survey(game.planned_marsh else game.marsh, game.weather))

// The parts of the scene that drift toward the game's state, and never jump to it.
data Mood { light: Light, upward_gaze: F64, sky_clock: F64 = 0.0, wind_clock: F64 = 0.0 }

fn wanted_mood() -> Mood {
  light = match game.phase {
    :welcome => sunset
    // The sun sinks a little with each tile that's laid.
    :day =>
      morning.toward(afternoon, F64(game.current.laid_today) / F64(game.current.tiles_today()))
    :dusk => sunset.toward(afterglow, game.display_time / game.flight.ends)
    :night => night
  }

  Mood {
    light: light.in_weather(game.weather),
    upward_gaze: if game.phase == :day { 0.0 } else { 1.0 },
  }
}

fn Mood.drift(edit self, wanted: Mood, seconds: F64) {
  @light = @light.toward(wanted.light, 1.0 - (-1.8 * seconds).exp())

  // A night's words only clear the field once the view is up, so it hurries if the dusk was
  // skipped.
  rise_time = if game.phase == :night { 0.3 } else { 2.5 }
  @upward_gaze += (wanted.upward_gaze - @upward_gaze).clamp(-seconds / 0.8, seconds / rise_time)
  @sky_clock += seconds
  @wind_clock += seconds * (1.0 - @upward_gaze)
}

var mood = wanted_mood()
var is_turned = false

// Where the pointer is, for as long as it's what steers the cursor.
var pointer: Point? = none

// The latest press on the field, if a finger made it.
var touch: Touch? = none

fn camera_for(width: F64, height: F64) -> Camera {
  Camera(max(width, 1.0), max(height, 1.0)).looking_up(ramp(@mood.upward_gaze, 0.0, 1.0))
}

fn picture_for(canvas: HTMLCanvasElement) -> Picture {
  Picture {
    camera: camera_for(F64(canvas.client_width), F64(canvas.client_height)),
    pixel_ratio: min(window.device_pixel_ratio, 2.0),
    light: @mood.light,
    sky_clock: @mood.sky_clock,
    wind_clock: @mood.wind_clock,
    display_time: game.display_time,
    marsh: game.marsh,
    survey: game.survey,
    watchers: game.watchers,
    labels: if game.phase == :day { @labels } else { [] },
    ringed_tile: game.ringed_tile,
    cursor: game.cursor,
    planned_piece: game.planned_marsh.map(_ => game.piece),
    fresh: game.fresh,
  }
}

fn animate(canvas: HTMLCanvasElement) {
  var painter = Painter(canvas.get_context("2d") else return)
  var last_frame = await Window.next_frame()
  loop {
    picture = picture_for(canvas)
    painter.paint(picture, game.flight)
    @is_turned = picture.camera.is_turned
    follow_pointer(picture.camera)

    // A hidden tab gets no frames, and shouldn't leap ahead when it comes back.
    now = await Window.next_frame()
    passed = min(now - last_frame, 500.0) / 1000.0
    last_frame = now
    pass_time(passed)
  }
}

// For someone who has asked for less motion, the birds only fly when they're called.
fn pass_time(seconds: F64) {
  if Window.matches_media("(prefers-reduced-motion: reduce)") {
    if game.phase != :welcome { game.pass_time(seconds) }
    @mood = wanted_mood()
  } else {
    game.pass_time(seconds)
    @mood.drift(wanted_mood(), seconds)
  }
}

fn tile_at_pixel(camera: Camera, pixel: Point) -> Tile? { tile_under(try camera.ground_at(pixel)) }

fn tile_at_pointer(event: PointerEvent) -> Tile? {
  tile_at_pixel(camera_for(event.width, event.height), Point(event.x, event.y))
}

// The field can move under a pointer that's at rest, as it does each morning.
fn follow_pointer(camera: Camera) {
  if game.phase != :day { @pointer = none }
  if @pointer is some(pixel) { game.point_at(tile_at_pixel(camera, pixel)) }
}

fn point_with(event: PointerEvent) {
  @pointer = Point(event.x, event.y)
  game.point_at(tile_at_pointer(event))
}

fn put_finger_down(event: PointerEvent) {
  @touch = Touch(tile_at_pointer(event), event.time_stamp)
  point_with(event)
}

// The browser sends one move for each frame, so on a slow phone it can stand for a whole slide.
fn pixels_passed(event: PointerEvent) -> List<Point> {
  sent = browser.event_of(event.handle)?.as<browser.PointerEvent>()
  moves = (sent?.get_coalesced_events() catch _ { none }) else []
  (left, top) = (event.client_x - event.x, event.client_y - event.y)
  moves.map(move => Point(move.client_x - left, move.client_y - top)) + [Point(event.x, event.y)]
}

// A finger can't hover, so the last tile that it was on stays pointed at.
fn follow_finger(event: PointerEvent) {
  for pixel in pixels_passed(event) {
    tile = tile_at_pixel(camera_for(event.width, event.height), pixel)
    if edit @touch is some(touch) { touch.visit(tile) }
    @pointer = tile.map(_ => pixel)
    if tile is not none { game.point_at(tile) }
  }
}

// A browser makes a click of a short slide or a hold too, and may not say that it was a finger's.
fn click(event: PointerEvent) {
  is_finger = event.touch or @touch is not none
  clicked = if is_finger { @touch?.tapped(event.time_stamp) } else { tile_at_pointer(event) }
  game.lay(clicked else return)

  // Before winter, a tap leaves the tips showing.
  if is_finger and game.weather is none { game.point_at(none) }
}

pub view Stage() {
  <div
    class="stage"
    role="presentation"
    on.pointerdown={if event.touch { put_finger_down(event) } else { @touch = none }}
    on.pointermove={if event.touch { follow_finger(event) } else { point_with(event) }}
    on.pointerup={if event.touch { follow_finger(event) }}
    on.pointerleave={
      @pointer = none
      if not event.touch { game.point_at(none) }
    }
    on.click={click(event)}
    on.contextmenu={if event.touch { event.prevent_default() }}
  >
    <canvas
      role="application"
      aria-label="The marsh"
      tabindex="0"
      autofocus={game.phase == :day}
      on.mount={await animate(element)}
      on.keydown={
        if event.key.starts_with("Arrow") { @pointer = none }
        keys.press_on_marsh(event, @is_turned)
      }
    ></canvas>
  </div>
}
