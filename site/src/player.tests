// The steps and questions that the page's tests share.
import json
import test_tabs { BrowserTab, TestColor, css, open_blank_tab, wait }
import ./rules/grid { Tile }
import ./rules/progress { Progress }
import ./rules/season { Season }
import ./scene/camera { Camera }
import ./scene/ring { ring_round_bird }
import ./scene/space { Point, center_of }

pub fn canvas() -> Text { css("canvas") }

// The test runs once for each of these widths and heights.
pub fn each_window() -> (Int, Int) {
  each((320, 568), (360, 640), (568, 320), (667, 375), (740, 360), (704, 900), (960, 600))
}

// Opens the page on the first morning at Long Meadow.
pub fn open_meadow() -> BrowserTab { open_with(Season(:meadow)) }

// Opens the page with a season saved already, or else as it's found.
pub fn open_with(season: Season?) -> BrowserTab {
  tab = open_blank_tab()
  if season is some(saved) { tab.store(:local, "progress", saved_text(saved)) }
  tab.set_frame_rate(2)
  tab.visit("/")
  tab
}

pub type Device = mouse | touch_screen

// Opens a season in a window of this size, where the view never has to settle.
pub fn open_on(device: Device, width: Int, height: Int, season: Season) -> BrowserTab {
  tab = open_blank_tab()
  if device == :touch_screen { tab.add_touch_screen() }
  tab.store(:local, "progress", saved_text(season))
  tab.set_frame_rate(2)
  tab.set_reduced_motion(true)
  tab.resize(width, height)
  tab.visit("/")
  tab
}

pub fn saved_text(season: Season) -> Text {
  var progress = Progress()
  progress.keep(season)
  json.encode(progress)
}

pub fn camera_of(tab: BrowserTab) -> Camera {
  box = tab.bounding_box(canvas())
  Camera(box.width, box.height)
}

pub fn point_at_tile(tab: BrowserTab, tile: Tile) {
  pixel = camera_of(tab).project(center_of(tile))
  tab.point_at(canvas(), pixel.x, pixel.y)
}

pub fn click_tile(tab: BrowserTab, tile: Tile) {
  point_at_tile(tab, tile)
  tab.pointer_down()
  tab.pointer_up()
}

pub fn lay(tab: BrowserTab, piece: Str, tiles: [Tile]) {
  tab.click(piece)
  for tile in tiles { click_tile(tab, tile) }
}

// The color near a tile's front edge, clear of its label.
pub fn ground_color(tab: BrowserTab, tile: Tile) -> TestColor {
  wait(1s)
  pixel = camera_of(tab).project(center_of(tile).moved(0.1, 0.38))
  tab.color_at(canvas(), pixel.x, pixel.y)
}

// The birds that aren't behind the line of the ring round her. That's all but a few, and she's one.
pub fn clear_of_ring(tab: BrowserTab, her: Point, birds: [Point]) -> List<Point> {
  ring = ring_round_bird(camera_of(tab), her)
  clear =
    birds.filter(bird => (bird.distance(her) - ring.radius).abs() > ring.thickness() / 2.0 + 0.75)
  expect clear.has(her) and birds.size - clear.size <= 10 + birds.size / 100
  clear
}

// The flock, the food and the perches.
pub fn figures(tab: BrowserTab) -> List<Text> { tab.texts(css(".bulletin h2, .amount")) }

pub fn text_of(tab: BrowserTab, selector: Str) -> Text { tab.texts(css(selector)).join(" | ") }
