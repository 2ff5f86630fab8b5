// What a finger does on the field.
import test_tabs { BrowserTab, wait }
import ./player { camera_of, canvas, figures, open_on, point_at_tile, text_of }
import ./rules/grid { Tile }
import ./rules/samples { played, winning_moves, wintering }
import ./rules/season { Season }
import ./scene/space { Point, center_of }
import ./words

with test_tabs

fn twelfth_morning() -> Season { played(:meadow, winning_moves(:meadow).lines()[..11]) }

fn with_path_chosen(season: Season, width: Int = 320, height: Int = 568) -> BrowserTab {
  tab = open_on(:touch_screen, width, height, season)
  tab.tap("Path")
  tab
}

fn middle(tab: BrowserTab, tile: Tile) -> Point { camera_of(tab).project(center_of(tile)) }

// Puts a finger on the first pixel, slides it through the rest, and lifts it after this long.
fn touch(tab: BrowserTab, pixels: [Point], lasting: Duration = 0s) {
  tab.finger_down(canvas(), pixels[0].x, pixels[0].y)
  for pixel in pixels[1..] { tab.finger_move(canvas(), pixel.x, pixel.y) }
  wait(lasting)
  tab.finger_up()
  wait(1s)
}

fn slide(tab: BrowserTab, tiles: [Tile]) { touch(tab, tiles.map(tile => middle(tab, tile))) }

fn saved(tab: BrowserTab) -> Text? { tab.stored(:local, "progress") }

fn save_with_path(take season: Season, tile: Tile) -> Text {
  season.lay(:path, tile)
  player.saved_text(season)
}

test "a short slide in winter lays nothing, and leaves its last tile's preview" {
  set_time_limit(120s)
  (width, height) = each((320, 568), (360, 640))
  tab = with_path_chosen(wintering(:meadow, [:flood]), width, height)
  slide(tab, [57, 58])
  expect tab.is_visible("5 tiles until dusk")
  expect text_of(tab, ".hint")
    .ends_with("The ringed starling last slept here. Path here: −1,980 perches.")
  slide(tab, [53, 54])
  expect text_of(tab, ".hint") == "Open water. Path here: −180 perches, +320 food."
  slide(tab, [58, 57, 58])
  expect tab.is_visible("5 tiles until dusk")
}

test "a held finger lays nothing, though a tap that wobbles does, and so does a held mouse button" {
  set_time_limit(120s)
  season = wintering(:meadow, [:flood])
  tab = with_path_chosen(season)
  touch(tab, [middle(tab, 58)], lasting: 1.5s)
  expect tab.is_visible("5 tiles until dusk")
  expect text_of(tab, ".hint").ends_with("Path here: −1,980 perches.")

  touch(tab, [middle(tab, 58), middle(tab, 58).moved(0.0, 2.0)])
  expect tab.is_visible("4 tiles until dusk") and saved(tab) == save_with_path(season, 58)

  tab.tap("Undo")
  point_at_tile(tab, 57)
  tab.pointer_down()
  wait(1.5s)
  tab.pointer_up()
  expect saved(tab) == save_with_path(season, 57)
}

test "before winter a slide or a hold only looks too, and a tap leaves the tips showing" {
  set_time_limit(120s)
  tab = with_path_chosen(twelfth_morning())
  slide(tab, [53, 54])
  expect tab.is_visible("8 tiles until dusk")
  touch(tab, [middle(tab, 58)], lasting: 1.5s)
  expect tab.is_visible("8 tiles until dusk") and figures(tab)[0] == "1,620 starlings"
  expect text_of(tab, ".hint")
    == "Reeds 2 steps from dry land, with 60 perches. The ringed starling last slept here. "
      + "Path here: −540 perches."

  touch(tab, [middle(tab, 58)])
  expect tab.is_visible("7 tiles until dusk") and figures(tab)[0] == "1,080 starlings"
  expect text_of(tab, ".hint") == words.piece_use(:path, none)
}
