// Playing with the mouse and with fingers.
import browser
import ./game
import ./mood { camera_for }
import ./rules/grid { Tile }
import ./rules/touch { Touch }
import ./scene/camera { Camera }
import ./scene/space { Point, tile_under }

// Where the pointer is, for as long as it's what steers the cursor.
var position: Point? = none

// The latest press on the field, if a finger made it.
var touch: Touch? = none

pub fn press(event: PointerEvent) {
  if event.touch { put_finger_down(event) } else { @touch = none }
}

pub fn move_to(event: PointerEvent) {
  if event.touch { follow_finger(event) } else { point_with(event) }
}

pub fn lift(event: PointerEvent) {
  if event.touch { follow_finger(event) }
}

pub fn leave(event: PointerEvent) {
  stop_steering()
  if not event.touch { game.point_at(none) }
}

// A browser makes a click of a short slide or a hold too, and may not say that it was a finger's.
pub fn click(event: PointerEvent) {
  is_finger = event.touch or @touch is not none
  clicked = if is_finger { @touch?.tapped(event.time_stamp) } else { tile_at_pointer(event) }
  game.lay(clicked else return)

  // Before winter, a tap leaves the tips showing.
  if is_finger and game.weather is none { game.point_at(none) }
}

// The cursor stays where it is, until the pointer next moves.
pub fn stop_steering() { @position = none }

// The field can move under a pointer that's at rest, as it does each morning.
pub fn follow_field(camera: Camera) {
  if game.phase != :day { @position = none }
  if @position is some(pixel) { game.point_at(tile_at_pixel(camera, pixel)) }
}

fn tile_at_pixel(camera: Camera, pixel: Point) -> Tile? { tile_under(try camera.ground_at(pixel)) }

fn tile_at_pointer(event: PointerEvent) -> Tile? {
  tile_at_pixel(camera_for(event.width, event.height), Point(event.x, event.y))
}

fn point_with(event: PointerEvent) {
  @position = Point(event.x, event.y)
  game.point_at(tile_at_pointer(event))
}

fn put_finger_down(event: PointerEvent) {
  @touch = Touch(tile_at_pointer(event), event.time_stamp)
  point_with(event)
}

// The browser sends one move for each frame, so on a slow phone it can stand for a whole slide.
fn pixels_passed(event: PointerEvent) -> List<Point> {
  sent = browser.event_of(event.handle)?.as<browser.PointerEvent>()
  moves = (sent?.get_coalesced_events() catch _ { none }) else []
  (left, top) = (event.client_x - event.x, event.client_y - event.y)
  moves.map(move => Point(move.client_x - left, move.client_y - top)) + [Point(event.x, event.y)]
}

// A finger can't hover, so the last tile that it was on stays pointed at.
fn follow_finger(event: PointerEvent) {
  for pixel in pixels_passed(event) {
    tile = tile_at_pixel(camera_for(event.width, event.height), pixel)
    if edit @touch is some(touch) { touch.visit(tile) }
    @position = tile.map(_ => pixel)
    if tile is not none { game.point_at(tile) }
  }
}
