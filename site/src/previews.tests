// Reading the labels back from the canvas.
import test_tabs { BrowserTab, TestColor, wait }
import ./player { camera_of, canvas, each_window, open_still, point_at_tile, text_of }
import ./rules/grid { Tile }
import ./rules/samples { wintering }
import ./rules/survey { Survey }
import ./scene/badges { badges_for }
import ./scene/labels { labels_for }
import ./scene/space { Point, center_of, scattered }

with test_tabs

const loss_paper = TestColor { r: 168, g: 44, b: 34, a: 255 }
const gain_paper = TestColor { r: 255, g: 253, b: 244, a: 255 }

fn color_at(tab: BrowserTab, pixel: Point) -> TestColor { tab.color_at(canvas(), pixel.x, pixel.y) }

// The tiles that pasture on 58 would change.
fn changed_in_gale() -> List<Tile> {
  var marsh = wintering(:meadow, [:gale]).current.marsh
  now = Survey(marsh, :gale)
  marsh.ground[58] = :pasture
  planned = Survey(marsh, :gale)
  grid.all_tiles.filter(tile => {
    (now.perches[tile], now.food[tile]) != (planned.perches[tile], planned.food[tile])
  })
}

test "in every window, each tile shows its change, and no label runs into the next tile's" {
  set_time_limit(5m)
  (width, height) = each_window()
  tab = open_still(wintering(:meadow, [:gale]), width, height, pixel_ratio: 2.0)
  tab.click("Pasture")
  point_at_tile(tab, 58)
  wait(1s)
  expect text_of(tab, ".hint").ends_with("Pasture here: −2,280 perches, −1,360 food.")

  (camera, changed) = (camera_of(tab), changed_in_gale())
  expect changed.size == 25
  for index, tile in changed {
    middle = camera.project(center_of(tile))
    for next in changed[..index].filter(other => grid.steps(tile, other) == 1) {
      expect color_at(tab, middle.toward(camera.project(center_of(next)), 0.5)) != loss_paper
    }

    spots = List.filled_by(200, spot => camera.project(scattered(tile, spot, 200)))
    expect spots.any(spot => color_at(tab, spot) == loss_paper)
    if tile == 58 {
      expect spots[..140].any(spot => color_at(tab, spot) == gain_paper)
    }
  }
}

test "with nothing pointed at, every roost and feeding pasture shows all three of its digits" {
  set_time_limit(5m)
  (width, height) = each_window()
  season = wintering(:meadow, [:gale])
  tab = open_still(season, width, height, pixel_ratio: 2.0)
  survey = Survey(season.current.marsh, :gale)
  badges = badges_for(camera_of(tab), labels_for(survey, survey), 58)
  expect badges.sum(badge => badge.label.text.to_int() else 0) == 2640 + 3200
  for badge in badges {
    for digit in [-1.0, 0.0, 1.0] {
      middle = badge.middle.moved(digit * 0.6 * badge.size, 0.0)
      spots =
        List.filled_by(24, spot => middle.along(F64(spot) * 0.382, F64(spot) / 80.0 * badge.size))
      expect spots.any(spot => is_pale(color_at(tab, spot)))
    }
  }
}

fn is_pale(color: TestColor) -> Bool { color.r > 200 and color.g > 200 }
