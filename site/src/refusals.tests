// What the page says when a tile can't be laid, and where.
import test_tabs { BoundingBox, BrowserTab, css, wait }
import ./player { camera_of, canvas, each_window, figures, lay, open_meadow, put_save, saved_text }
import ./rules/grid
import ./rules/season { Season }
import ./rules/stretch { Refusal }
import ./scene/ground { outline }
import ./scene/space { center_of }
import ./words

with test_tabs

const already_there = "That's there already."
const fixed = "The oaks and the gate stay where they are."

fn tap_tiles(tab: BrowserTab, tiles: [Int]) {
  camera = camera_of(tab)
  for tile in tiles {
    pixel = camera.project(center_of(tile))
    tab.finger_down(canvas(), pixel.x, pixel.y)
    tab.finger_up()
  }
}

// Each refusal that's on the screen, as many times as it's there.
fn refusals_shown(tab: BrowserTab) -> List<Text> {
  screen = tab.screen()
  Refusal.all.flat_map(refusal => {
    text: Text = words.refusal(refusal)
    List.filled(screen.split_text(text).list().size - 1, text)
  })
}

// The band of the window that the tiles lie in.
fn field_box(tab: BrowserTab) -> BoundingBox {
  (stage, camera) = (tab.bounding_box(canvas()), camera_of(tab))
  corners = grid.all_tiles.flat_map(tile => outline(camera, tile))
  top = corners.map(corner => corner.y).min() else panic("the field has no tiles")
  BoundingBox { ..stage, y: stage.y + top, height: stage.height - top }
}

fn expect_only(tab: BrowserTab, refusal: Str) {
  expect refusals_shown(tab) == [refusal]
  boxes = tab.bounding_boxes(css("*", text: refusal))
  expect not boxes.is_empty() and not boxes.any(box => box.overlaps(field_box(tab)))
}

test "on a phone, only the latest refusal shows, and it's over no tile" {
  set_time_limit(120s)
  tab = open_meadow()
  tab.resize(360, 640)
  tap_tiles(tab, [44, 45, 57, 58, 59])
  expect_only(tab, already_there)
  expect tab.is_visible("5 tiles until dusk")
  tap_tiles(tab, [13])
  expect_only(tab, fixed)
}

// The page has opened on a damaged save, and then caught up with a day that has one tile left.
fn with_both_notices(width: Int, height: Int) -> BrowserTab {
  tab = open_meadow()
  tab.resize(width, height)
  var season = Season(:meadow)
  put_save(tab, saved_text(season).replace(`["meadow",0]`, "null"))
  tab.reload()
  tab.press("4")

  for tile in 110..=113 { season.lay(:path, tile) }
  put_save(tab, saved_text(season), is_heard: false)
  tap_tiles(tab, [115])
  tab
}

test "in every window, each refusal shows alone, and covers or moves nothing" {
  set_time_limit(120s)
  (width, height) = each_window()
  tab = with_both_notices(width, height)
  wait(1s)
  others = css("canvas, button, .tiles-left, .toast")
  places = tab.bounding_boxes(others)
  for (tiles, refusal) in [
    ([113, 113, 113], Refusal.already_there),
    ([114, 113, 114], Refusal.fixed),
    ([114, 115, 116], Refusal.out_of_tiles),
  ] {
    tap_tiles(tab, tiles)
    expect_only(tab, words.refusal(refusal))
    expect tab.is_visible(words.damaged_save) and tab.is_visible(words.caught_up)
    expect tab.bounding_boxes(others) == places
    for box in tab.bounding_boxes(css("*", text: words.refusal(refusal))) {
      expect 0.0 <= box.x <= F64(width) - box.width and box.y + box.height <= F64(height)
      expect not places.any(place => place.overlaps(box))
    }
  }
}

test "a refusal goes three seconds after the latest, or as soon as the game moves on" {
  set_time_limit(120s)
  tab = open_meadow()
  for _ in 0..2 {
    tap_tiles(tab, [58])
    wait(2s)
    expect refusals_shown(tab) == [already_there]
  }

  wait(1s)
  expect refusals_shown(tab) == []

  tap_tiles(tab, [58, 0])
  expect refusals_shown(tab) == []
  tap_tiles(tab, [1, 2, 3, 4, 5])
  expect refusals_shown(tab) == [words.refusal(:out_of_tiles)]
  tab.click("Undo")
  expect refusals_shown(tab) == []
}

test "a mistake costs no tile, and is explained" {
  set_time_limit(120s)
  tab = open_meadow()
  lay(tab, "Reeds", [13])
  expect tab.is_visible("The oaks and the gate stay where they are.")
  lay(tab, "Reeds", [58])
  expect tab.is_visible("That's there already.")
  tab.point_at(canvas(), 300.0, 180.0)
  tab.pointer_down()
  tab.pointer_up()
  expect tab.is_visible("5 tiles until dusk")

  lay(tab, "Path", [0, 1, 2, 3, 4, 58])
  expect tab.is_visible("Today's tiles are all laid. Watch the dusk, or undo one.")
  expect figures(tab) == ["60 starlings", "160", "60"]
}
