// How each weather looks, as it's read back from the canvas.
import test_tabs { BrowserTab, TestColor }
import ./player { ground_color, lay, open_with, saved_text }
import ./rules/samples { wintering }
import ./rules/season { Season }

with test_tabs

fn open_still(season: Season) -> BrowserTab {
  tab = open_with(season)
  tab.set_reduced_motion(true)
  tab
}

fn is_ice(color: TestColor) -> Bool { color.b > color.g > color.r > 190 }

fn is_water(color: TestColor) -> Bool { color.b > color.g > color.r and color.r < 140 }

test "ice is pale beside open water, and is gone with the frost" {
  set_time_limit(120s)
  var season = wintering(:meadow, [:frost, :gale])
  for tile in [100, 112, 113] { season.lay(:water, tile) }
  tab = open_still(season)
  expect is_ice(ground_color(tab, 112)) and is_water(ground_color(tab, 99))

  expect season.end_day() and season.begin_day()
  tab.store(:local, "progress", saved_text(season))
  expect is_water(ground_color(tab, 112))
}

fn greenness(tab: BrowserTab, tile: Int) -> Int {
  color = ground_color(tab, tile)
  color.g - color.b
}

test "a flooded pasture shows through its water, and dries out as soon as a move drains it" {
  set_time_limit(120s)
  tab = open_still(wintering(:meadow, [:flood]))
  (water, pasture) = (greenness(tab, 99), greenness(tab, 109))
  expect water + 25 < greenness(tab, 112) < pasture - 25
  lay(tab, "Path", [99])
  expect greenness(tab, 112) == greenness(tab, 109)
}
