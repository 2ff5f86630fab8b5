// What pointing at a tile shows: the line below the field, and the labels on the canvas.
import test_tabs { BrowserTab, TestColor, css, wait }
import ./player {
  camera_of, canvas, color_near, each_window, figures, lay, open_meadow, open_still, open_with,
  point_at_tile, text_of,
}
import ./rules/grid { Tile }
import ./rules/samples { twelfth_morning, wintering }
import ./rules/survey { Survey }
import ./rules/weather { Weather }
import ./scene/badges { badges_for }
import ./scene/labels { labels_for }
import ./scene/space { Point, center_of, golden_step, scattered }

with test_tabs

test "pointing at a tile says what it is, and what a move there would do" {
  tab = open_meadow()
  tab.click("Pasture")
  for (tile, hint) in [
    (58, "Reeds 2 steps from dry land, with 60 perches. Pasture here: −60 perches, −160 food."),
    (69, "Pasture that feeds 160."),
    (100, "A path, too far from a roost for a view. Pasture here: no change yet."),
    (13, "An oak, on dry land."),
    (60, "Drained field. Pasture here: +80 food."),
  ] {
    point_at_tile(tab, tile)
    expect text_of(tab, ".hint") == hint
  }

  expect figures(tab) == ["60 starlings", "160", "60"]
  lay(tab, "Pasture", [60])
  expect figures(tab) == ["60 starlings", "240", "60"]
}

test "pointing at a path says how many volunteers a move there would cost" {
  set_time_limit(120s)
  tab = open_with(twelfth_morning(:meadow))
  tab.click("Pasture")
  for (tile, hint) in [
    (100, "A path with a view of the roost. Pasture here: +160 food, −3 volunteers."),
    (75, "A path with a view of the roost. Pasture here: +160 food, −1 volunteer."),
    (114, "The gate, where visitors come in."),
  ] {
    point_at_tile(tab, tile)
    expect text_of(tab, ".hint") == hint
  }
}

test "with nothing pointed at, the tip follows the weather" {
  set_time_limit(120s)
  (weather, piece, tip) = each(
    (
      Weather.frost,
      "Reeds",
      "Reeds have perches once they're ringed by reeds or open water. Ice won't do.",
    ),
    (
      Weather.flood,
      "Pasture",
      "Pasture near a roost feeds 80 birds, or 160 beside one tile of water. Two flood it.",
    ),
    (
      Weather.gale,
      "Path",
      "In a gale, no path can come near enough to a roost to bring volunteers.",
    ),
  )
  tab = open_with(wintering(:meadow, [weather]))
  tab.click(piece)
  expect text_of(tab, ".hint") == tip
}

test "a preview follows the gale" {
  set_time_limit(120s)
  tab = open_with(wintering(:meadow, [:gale]))
  expect figures(tab) == ["2,640 starlings", "3,200", "2,640"]
  tab.click("Water")
  point_at_tile(tab, 49)
  expect tab.has_text(css(".hint"), "Water here: +180 perches")
  lay(tab, "Water", [49])
  expect figures(tab)[0] == "2,820 starlings"
}

const lost_in_fog = "Pasture that feeds none in the fog."

test "the mouse or the arrows can ask what the fog has done to a tile" {
  set_time_limit(120s)
  tab = open_with(wintering(:meadow, [:fog]))
  tab.press("3")
  expect tab.has_text(css(".hint"), "In fog, pasture within two steps of a roost")
  point_at_tile(tab, 50)
  expect text_of(tab, ".hint") == lost_in_fog
  tab.press("down")
  expect text_of(tab, ".hint") == "Pasture that feeds 160."
  tab.press("down")
  expect text_of(tab, ".hint") == lost_in_fog
}

const loss_paper = TestColor { r: 168, g: 44, b: 34, a: 255 }
const gain_paper = TestColor { r: 255, g: 253, b: 244, a: 255 }

test "a move's gains are labeled in white, and its losses in red" {
  tab = open_meadow()
  tab.click("Pasture")
  point_at_tile(tab, 60)
  wait(1s)
  expect color_near(tab, 60, 0.0, 0.11) == gain_paper
  point_at_tile(tab, 59)
  wait(1s)
  expect color_near(tab, 58, 0.0, 0.11) == loss_paper
}

test "a tile that both loses and gains shows both labels" {
  tab = open_with(twelfth_morning(:meadow))
  tab.click("Pasture")
  point_at_tile(tab, 60)
  wait(1s)
  expect color_near(tab, 60, 0.0, 0.22) == loss_paper
  expect color_near(tab, 60, 0.0, -0.22) == gain_paper
}

test "a move's labels follow the weather, and none of it dims them" {
  set_time_limit(5m)
  tab = open_with(wintering(:meadow, [Weather.all[each(0..4)]]))
  tab.click("Path")
  point_at_tile(tab, 58)
  wait(1s)
  expect color_near(tab, 58, 0.0, 0.11) == loss_paper

  // Each weather costs one of these two some food, which no move here wins back.
  for pasture in [49, 50] { expect color_near(tab, pasture, 0.0, 0.11) != gain_paper }
}

fn color_at(tab: BrowserTab, pixel: Point) -> TestColor { tab.color_at(canvas(), pixel.x, pixel.y) }

// The tiles that pasture on 58 would change.
fn changed_in_gale() -> List<Tile> {
  var marsh = wintering(:meadow, [:gale]).current.marsh
  now = Survey(marsh, :gale)
  marsh.ground[58] = :pasture
  planned = Survey(marsh, :gale)
  grid.all_tiles.filter(tile => {
    (now.perches[tile], now.food[tile]) != (planned.perches[tile], planned.food[tile])
  })
}

test "in every window, each tile shows its change, and no label runs into the next tile's" {
  set_time_limit(5m)
  (width, height) = each_window()
  tab = open_still(wintering(:meadow, [:gale]), width, height, pixel_ratio: 2.0)
  tab.click("Pasture")
  point_at_tile(tab, 58)
  wait(1s)
  expect text_of(tab, ".hint").ends_with("Pasture here: −2,280 perches, −1,360 food.")

  (camera, changed) = (camera_of(tab), changed_in_gale())
  expect changed.size == 25
  for index, tile in changed {
    middle = camera.project(center_of(tile))
    for next in changed[..index].filter(other => grid.steps(tile, other) == 1) {
      expect color_at(tab, middle.toward(camera.project(center_of(next)), 0.5)) != loss_paper
    }

    spots = List.filled_by(200, spot => camera.project(scattered(tile, spot, 200)))
    expect spots.any(spot => color_at(tab, spot) == loss_paper)
    if tile == 58 {
      expect spots[..140].any(spot => color_at(tab, spot) == gain_paper)
    }
  }
}

test "with nothing pointed at, every roost and feeding pasture shows all three of its digits" {
  set_time_limit(5m)
  (width, height) = each_window()
  season = wintering(:meadow, [:gale])
  tab = open_still(season, width, height, pixel_ratio: 2.0)
  survey = Survey(season.current.marsh, :gale)
  badges = badges_for(camera_of(tab), labels_for(survey, survey), 58)
  expect badges.sum(badge => badge.label.text.to_int() else 0) == 2640 + 3200
  for badge in badges {
    for digit in [-1.0, 0.0, 1.0] {
      middle = badge.middle.moved(digit * 0.6 * badge.size, 0.0)
      spots = List.filled_by(
        24,
        spot => middle.along(F64(spot) * golden_step, F64(spot) / 80.0 * badge.size),
      )
      expect spots.any(spot => is_pale(color_at(tab, spot)))
    }
  }
}

fn is_pale(color: TestColor) -> Bool { color.r > 200 and color.g > 200 }
