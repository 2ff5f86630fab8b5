// The steps and questions that the page's tests share.
import json
import test_tabs { BrowserTab, TestColor, css, open_blank_tab, wait }
import ./rules/grid { Tile }
import ./rules/progress { Progress }
import ./rules/season { Season }
import ./scene/camera { Camera }
import ./scene/ring { ring_round_bird }
import ./scene/space { Point, center_of }

pub fn canvas() -> Text { css("canvas") }

// The test runs once for each of these widths and heights.
pub fn each_window() -> (Int, Int) {
  each((320, 568), (360, 640), (568, 320), (667, 375), (740, 360), (704, 900), (960, 600))
}

// Opens the page on the first morning at Long Meadow.
pub fn open_meadow() -> BrowserTab { open_with(Season(:meadow)) }

// Opens the page with a season saved already, or else as it's found.
pub fn open_with(season: Season?) -> BrowserTab { visit(open_blank_tab(), season.map(saved_text)) }

// Opens the page on a save that may be old or damaged.
pub fn open_with_text(save: Str) -> BrowserTab { visit(open_blank_tab(), "{save}") }

pub type Device = mouse | touch_screen

// Opens a page that asks for less motion, so the light and the view change at once, and no wind
// moves the reeds. At a pixel ratio of 2, even a speck or a thin line covers a whole pixel.
pub fn open_still(
  season: Season?,
  width: Int = 960,
  height: Int = 600,
  pixel_ratio: F64 = 1.0,
  device: Device = :mouse,
) -> BrowserTab {
  blank = open_blank_tab()
  if device == :touch_screen { blank.add_touch_screen() }
  blank.set_reduced_motion(true)
  blank.resize(width, height, pixel_ratio)
  tab = visit(blank, season.map(saved_text))
  wait(1s)
  tab
}

fn visit(tab: BrowserTab, save: Text?) -> BrowserTab {
  if save is some(text) { put_save(tab, text) }
  tab.set_frame_rate(2)
  tab.visit("/")
  tab
}

// It's written out again here, so that the tests would notice if the game's changed.
const save_key = "progress"

pub fn save_of(tab: BrowserTab) -> Text? { tab.stored(:local, save_key) }

// Saves as another tab would. A frozen tab doesn't hear of it.
pub fn put_save(tab: BrowserTab, save: Str, is_heard: Bool = true) {
  tab.store(:local, save_key, save, is_heard)
}

pub fn saved_text(season: Season) -> Text {
  var progress = Progress()
  progress.keep(season)
  json.encode(progress)
}

pub fn press(tab: BrowserTab, buttons: [Str]) {
  for button in buttons { tab.click(button) }
}

pub fn press_keys(tab: BrowserTab, keys: [Str]) {
  for key in keys { tab.press(key) }
}

pub fn camera_of(tab: BrowserTab) -> Camera {
  box = tab.bounding_box(canvas())
  Camera(box.width, box.height)
}

pub fn point_at_tile(tab: BrowserTab, tile: Tile) {
  pixel = camera_of(tab).project(center_of(tile))
  tab.point_at(canvas(), pixel.x, pixel.y)
}

pub fn click_tile(tab: BrowserTab, tile: Tile) {
  point_at_tile(tab, tile)
  tab.pointer_down()
  tab.pointer_up()
}

pub fn lay(tab: BrowserTab, piece: Str, tiles: [Tile]) {
  tab.click(piece)
  for tile in tiles { click_tile(tab, tile) }
}

// The color near a tile's front edge, clear of its label.
pub fn ground_color(tab: BrowserTab, tile: Tile) -> TestColor {
  wait(1s)
  pixel = camera_of(tab).project(center_of(tile).moved(0.1, 0.38))
  tab.color_at(canvas(), pixel.x, pixel.y)
}

// The color at some distance from a tile's middle, on the screen, in widths of that tile.
pub fn color_near(tab: BrowserTab, tile: Tile, right: F64, up: F64) -> TestColor {
  camera = camera_of(tab)
  scale = camera.scale_at(center_of(tile))
  pixel = camera.project(center_of(tile)).moved(right * scale, -up * scale)
  tab.color_at(canvas(), pixel.x, pixel.y)
}

// The birds that aren't behind the line of the ring round her. That's all but a few, and she's one.
pub fn clear_of_ring(tab: BrowserTab, her: Point, birds: [Point]) -> List<Point> {
  ring = ring_round_bird(camera_of(tab), her)
  clear =
    birds.filter(bird => (bird.distance(her) - ring.radius).abs() > ring.thickness() / 2.0 + 0.75)
  expect clear.has(her) and birds.size - clear.size <= 10 + birds.size / 100
  clear
}

// The flock, the food and the perches.
pub fn figures(tab: BrowserTab) -> List<Text> { tab.texts(css(".bulletin h2, .amount")) }

pub fn text_of(tab: BrowserTab, selector: Str) -> Text { tab.texts(css(selector)).join(" | ") }
