import test_tabs { BrowserTab, wait }
import ./player { camera_of, canvas, color_near, lay, open_meadow, open_still, open_with }
import ./rules/grid { Tile }
import ./rules/roosting { settle }
import ./rules/samples { wintering }
import ./rules/season { Season }
import ./rules/sites { Site }
import ./rules/survey { Survey }
import ./scene/reedbed { perch_point }

with test_tabs

fn is_golden(tab: BrowserTab, tile: Tile) -> Bool {
  colors = List.filled_by(9, step => color_near(tab, tile, 0.05 * F64(step - 4), 0.25))
  colors.sum(color => color.r - color.g) > 0
}

test "reeds turn golden once they're safe" {
  tab = open_meadow()
  wait(1s)
  expect is_golden(tab, 58) and not is_golden(tab, 59)
  lay(tab, "Water", [46, 60, 72])
  wait(1s)
  expect is_golden(tab, 59)
}

// Long Meadow's one roost has only green reeds and open water round it.
test "a golden reed is drawn at every perch" {
  tab = open_still(Season(:meadow), 1280, 800, pixel_ratio: 2.0)
  (survey, camera) = (Survey(Site.meadow.first_marsh()), camera_of(tab))
  colors = settle(survey).map(perch => {
    point = perch_point(camera, survey, perch, 0.0)
    tab.color_at(canvas(), point.x, point.y)
  })

  expect colors.count(color => color.r > color.g > color.b) == 60
}

test "reeds that a gale has cost their perches are green" {
  set_time_limit(120s)
  tab = open_with(wintering(:meadow, [:gale]))
  wait(1s)
  expect is_golden(tab, 57) and not is_golden(tab, 84)
}
