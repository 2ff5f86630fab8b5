import test_tabs { BrowserTab, wait }
import ./player {
  camera_of, canvas, color_near, figures, lay, open_meadow, open_still, open_with, point_at_tile,
  save_of, text_of,
}
import ./rules/roosting { settle }
import ./rules/samples { wintering }
import ./rules/season { Season }
import ./rules/sites { Site }
import ./rules/survey { Survey }
import ./scene/reedbed { perch_point }

with test_tabs

fn is_golden(tab: BrowserTab, tile: Tile) -> Bool {
  colors = List.filled_by(9, step => color_near(tab, tile, 0.05 * F64(step - 4), 0.25))
  colors.sum(color => color.r - color.g) > 0
}

test "reeds turn golden once they're safe" {
  tab = open_meadow()
  wait(1s)
  expect is_golden(tab, 58) and not is_golden(tab, 59)
  lay(tab, "Water", [46, 60, 72])
  wait(1s)
  expect is_golden(tab, 59)
}

// Long Meadow's one roost has only green reeds and open water round it.
test "a golden reed is drawn at every perch" {
  tab = open_still(Season(:meadow), 1280, 800, pixel_ratio: 2.0)
  (survey, camera) = (Survey(Site.meadow.first_marsh()), camera_of(tab))
  colors = settle(survey).map(perch => {
    point = perch_point(camera, survey, perch, 0.0)
    tab.color_at(canvas(), point.x, point.y)
  })

  expect colors.count(color => color.r > color.g > color.b) == 60
}

test "reeds that a gale has cost their perches are green" {
  set_time_limit(120s)
  tab = open_with(wintering(:meadow, [:gale]))
  wait(1s)
  expect is_golden(tab, 57) and not is_golden(tab, 84)
}

// The view is still on the sky, and has yet to tilt back to the field.
fn at_second_sunrise() -> BrowserTab {
  tab = open_meadow()
  lay(tab, "Reeds", [46, 60, 72, 32, 33])
  tab.click("Pasture")
  tab.click("Watch the dusk")
  wait(3s)
  tab.click("Skip to nightfall")
  tab.click("Next morning")
  tab
}

test "the preview follows the field as it tilts under a resting pointer" {
  set_time_limit(120s)
  tab = at_second_sunrise()
  point_at_tile(tab, 59)
  wait(2s)
  expect text_of(tab, ".hint")
    == "Reeds 2 steps from dry land, with 60 perches. Pasture here: −180 perches, −160 food."
  tab.pointer_down()
  tab.pointer_up()
  expect figures(tab) == ["No starlings", "0", "0"]
}

// The save that a move leaves. The move is then undone.
fn save_after(tab: BrowserTab, move: fn()) -> Text? {
  move()
  saved = save_of(tab)
  tab.press("ctrl+z")
  saved
}

test "however the view has moved, a click lays the tile that's marked, as Enter does" {
  set_time_limit(120s)
  tab = at_second_sunrise()
  point_at_tile(tab, each(28, 54, 80))
  for (width, height) in [(1280, 800), (900, 1000), (600, 900), (1500, 720)] {
    tab.resize(width, height)
    wait(2s)
    marked = save_after(tab, () => tab.press("enter"))
    clicked = save_after(tab, () => {
      tab.pointer_down()
      tab.pointer_up()
    })

    expect clicked == marked
  }
}
