// What a finger does on the field.
import random
import test_tabs { BrowserTab, css, wait }
import ./player {
  camera_of, canvas, figures, open_meadow, open_still, open_with, point_at_tile, save_of,
  saved_text, text_of,
}
import ./rules/grid { Tile }
import ./rules/samples { twelfth_morning, wintering }
import ./rules/season { Season }
import ./scene/space { Point, center_of, tile_under }
import ./words

with test_tabs

fn with_path_chosen(season: Season, width: Int = 320, height: Int = 568) -> BrowserTab {
  tab = open_still(season, width, height, device: :touch_screen)
  tab.tap("Path")
  tab
}

fn middle(tab: BrowserTab, tile: Tile) -> Point { camera_of(tab).project(center_of(tile)) }

// Puts a finger on the first pixel, slides it through the rest, and lifts it after this long.
fn touch(tab: BrowserTab, pixels: [Point], lasting: Duration = 0s) {
  tab.finger_down(canvas(), pixels[0].x, pixels[0].y)
  for pixel in pixels[1..] { tab.finger_move(canvas(), pixel.x, pixel.y) }
  wait(lasting)
  tab.finger_up()
  wait(1s)
}

fn slide(tab: BrowserTab, tiles: [Tile]) { touch(tab, tiles.map(tile => middle(tab, tile))) }

fn save_with_path(take season: Season, tile: Tile) -> Text {
  season.lay(:path, tile)
  saved_text(season)
}

test "a short slide in winter lays nothing, and leaves its last tile's preview" {
  set_time_limit(120s)
  (width, height) = each((320, 568), (360, 640))
  tab = with_path_chosen(wintering(:meadow, [:flood]), width, height)
  slide(tab, [57, 58])
  expect tab.is_visible("5 tiles until dusk")
  expect text_of(tab, ".hint")
    .ends_with("The ringed starling last slept here. Path here: −1,980 perches.")
  slide(tab, [53, 54])
  expect text_of(tab, ".hint") == "Open water. Path here: −180 perches, +320 food."
  slide(tab, [58, 57, 58])
  expect tab.is_visible("5 tiles until dusk")
}

test "a held finger lays nothing, though a tap that wobbles does, and so does a held mouse button" {
  set_time_limit(120s)
  season = wintering(:meadow, [:flood])
  tab = with_path_chosen(season)
  touch(tab, [middle(tab, 58)], lasting: 1.5s)
  expect tab.is_visible("5 tiles until dusk")
  expect text_of(tab, ".hint").ends_with("Path here: −1,980 perches.")

  touch(tab, [middle(tab, 58), middle(tab, 58).moved(0.0, 2.0)])
  expect tab.is_visible("4 tiles until dusk") and save_of(tab) == save_with_path(season, 58)

  tab.tap("Undo")
  point_at_tile(tab, 57)
  tab.pointer_down()
  wait(1.5s)
  tab.pointer_up()
  expect save_of(tab) == save_with_path(season, 57)
}

test "before winter a slide or a hold only looks too, and a tap leaves the tips showing" {
  set_time_limit(120s)
  tab = with_path_chosen(twelfth_morning(:meadow))
  slide(tab, [53, 54])
  expect tab.is_visible("8 tiles until dusk")
  touch(tab, [middle(tab, 58)], lasting: 1.5s)
  expect tab.is_visible("8 tiles until dusk") and figures(tab)[0] == "1,620 starlings"
  expect text_of(tab, ".hint")
    == "Reeds 2 steps from dry land, with 60 perches. The ringed starling last slept here. "
      + "Path here: −540 perches."

  touch(tab, [middle(tab, 58)])
  expect tab.is_visible("7 tiles until dusk") and figures(tab)[0] == "1,080 starlings"
  expect text_of(tab, ".hint") == words.piece_use(:path, none)
}

test "a slide off the field leaves its last tile pointed at, and touching the sky lets it go" {
  set_time_limit(120s)
  tab = with_path_chosen(Season(:meadow))
  touch(tab, [middle(tab, 13), middle(tab, 13).moved(0.0, -80.0)])
  expect text_of(tab, ".hint") == "An oak, on dry land."
  touch(tab, [Point(5.0, 100.0)])
  expect text_of(tab, ".hint") == words.first_move
}

test "a long slide within one large tile is more than a wobble" {
  set_time_limit(120s)
  tab = with_path_chosen(Season(:meadow), 960, 600)
  touch(tab, [middle(tab, 110).moved(-15.0, 0.0), middle(tab, 110).moved(15.0, 0.0)])
  expect tab.is_visible("5 tiles until dusk")
  expect text_of(tab, ".hint") == "Drained field. Path here: no change yet."
}

test "a double tap on a dialog's button doesn't lay the tile behind it" {
  set_time_limit(120s)
  tab = with_path_chosen(wintering(:meadow, [:flood]))
  tab.tap("Watch the dusk")
  wait(1s)
  box = tab.bounding_box("Cancel")
  behind = Point(box.x + box.width / 2.0, box.y + box.height / 2.0)
  tab.tap("Cancel")
  touch(tab, [behind])
  expect tab.is_visible("5 tiles until dusk")
  touch(tab, [behind])
  expect tab.is_visible("4 tiles until dusk")
}

test "on a phone a tap lays a tile, an interrupted touch doesn't, and nothing is cut off" {
  tab = open_meadow()
  tab.resize(360, 700)
  pixel = middle(tab, 60)
  tab.tap("Pasture")
  tab.finger_down(canvas(), pixel.x, pixel.y)
  tab.cancel_touch()
  expect tab.is_visible("5 tiles until dusk")
  tab.finger_down(canvas(), pixel.x, pixel.y)
  tab.finger_up()
  expect figures(tab) == ["60 starlings", "240", "60"]

  forecast = tab.bounding_box(css(".bulletin"))
  expect forecast.y + forecast.height < camera_of(tab).horizon()
  expect not tab.overflows_horizontally(css("html, .dock"))
}

test "a finger can ask what the fog has done, by sliding to a tile or tapping one" {
  set_time_limit(120s)
  tab = open_with(wintering(:meadow, [:fog]))
  tab.resize(360, 640)
  slide(tab, [49, 79])
  expect tab.has_text(css(".hint"), "Pasture that feeds none in the fog.")
    and tab.is_visible("5 tiles until dusk")

  tab.tap("Pasture")
  touch(tab, [middle(tab, 49)])
  wait(2s)
  expect text_of(tab, ".hint") == "Pasture that feeds 160."
}

type Ending = lifted | interrupted | joined_by_another

// Its points lie from a wobble to a few tiles apart, and some are off the field.
fn drawn_stroke(tab: BrowserTab, edit rng: random.Rng) -> List<Point> {
  var pixels: List<Point> = [middle(tab, rng.below(grid.tile_count)).along(rng.float(), 4.0)]
  for _ in 0..rng.below(3) {
    pixels.push(pixels[0].along(rng.float(), [2.0, 2.0, 7.0, 13.0, 45.0][rng.below(5)]))
  }

  if rng.below(3) == 0 { pixels.push(pixels[0]) }
  pixels
}

test "whatever a finger does, only a tap lays a tile, and only the one that it touched" {
  set_time_limit(5m)
  (width, height, seed) = each((320, 568, 1), (568, 320, 2))
  season = if each(true, false) { wintering(:meadow, [:fog]) } else { twelfth_morning(:meadow) }
  tab = with_path_chosen(season, width, height)
  (camera, untouched) = (camera_of(tab), save_of(tab))
  var rng = random.new(seed), taps = 0
  for _ in 0..30 {
    pixels = drawn_stroke(tab, edit rng)
    lasting = [0ms, 0ms, 450ms, 550ms][rng.below(4)]
    ending = if rng.below(4) > 0 { Ending.lifted } else { Ending.all[rng.below(3)] }
    tab.finger_down(canvas(), pixels[0].x, pixels[0].y)
    for pixel in pixels[1..] { tab.finger_move(canvas(), pixel.x, pixel.y) }
    wait(lasting)
    match ending {
      :lifted => tab.finger_up()
      :interrupted => tab.cancel_touch()
      :joined_by_another => {
        tab.finger_down(canvas(), middle(tab, 58).x, middle(tab, 58).y, finger: 2)
        for finger in [2, 1] { tab.finger_up(finger) }
      }
    }

    tiles = pixels.map(pixel => tile_under(try camera.ground_at(pixel)))
    is_tap = ending == :lifted and lasting <= 500ms and tiles.all(tile => tile == tiles[0])
    if is_tap and tiles[0] is some(tile) and season.current.refusal(:path, tile) is none {
      expect save_of(tab) == save_with_path(season, tile)
      tab.tap("Undo")
      taps += 1
    }

    expect save_of(tab) == untouched

    // Enter lays the tile that's pointed at.
    if not is_tap and ending == :lifted and tiles.last() is some(some(tile)) {
      if season.current.refusal(:path, tile) is not none { continue }
      tab.press_in(canvas(), "enter")
      expect save_of(tab) == save_with_path(season, tile)
      tab.tap("Undo")
    }
  }

  expect 5 <= taps <= 25
}
