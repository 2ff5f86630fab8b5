// How each weather looks, as it's read back from the canvas.
import test_tabs { BrowserTab, TestColor, wait }
import ./player { camera_of, canvas, ground_color, lay, open_still, press, put_save, saved_text }
import ./rules/samples { wintering }
import ./rules/weather { Weather }

with test_tabs

fn is_ice(color: TestColor) -> Bool { color.b > color.g > color.r > 190 }

fn is_water(color: TestColor) -> Bool { color.b > color.g > color.r and color.r < 140 }

test "ice is pale beside open water, and is gone with the frost" {
  set_time_limit(120s)
  var season = wintering(:meadow, [:frost, :gale])
  for tile in [100, 112, 113] { season.lay(:water, tile) }
  tab = open_still(season, 1280, 800)
  expect is_ice(ground_color(tab, 112)) and is_water(ground_color(tab, 99))

  expect season.end_day() and season.begin_day()
  put_save(tab, saved_text(season))
  expect is_water(ground_color(tab, 112))
}

fn greenness(tab: BrowserTab, tile: Int) -> Int {
  color = ground_color(tab, tile)
  color.g - color.b
}

test "a flooded pasture shows through its water, and dries out as soon as a move drains it" {
  set_time_limit(120s)
  tab = open_still(wintering(:meadow, [:flood]), 1280, 800)
  (water, pasture) = (greenness(tab, 99), greenness(tab, 109))
  expect water + 25 < greenness(tab, 112) < pasture - 25
  lay(tab, "Path", [99])
  expect greenness(tab, 112) == greenness(tab, 109)
}

// The colors down the left edge, from the top of the sky to the farmland.
fn backdrop(tab: BrowserTab, gaze: F64) -> List<Int> {
  wait(1s)
  horizon = camera_of(tab).looking_up(gaze).horizon()
  [0.02, 0.5, 0.85, 1.05].flat_map(share => {
    color = tab.color_at(canvas(), 5.0, horizon * share)
    [color.r, color.g, color.b]
  })
}

test "no two weathers look alike, by day or at dusk" {
  set_time_limit(5m)
  var days = List<List<Int>>(), dusks = List<List<Int>>()
  for weather in Weather.all {
    tab = open_still(wintering(:meadow, [weather]), 1280, 800)
    days.push(backdrop(tab, 0.0))
    press(tab, ["Watch the dusk", "Watch"])
    dusks.push(backdrop(tab, 1.0))
    tab.close()
  }

  for looks in [days, dusks] {
    for index, look in looks {
      for other in looks[..index] {
        expect List.filled_by(look.size, at => (look[at] - other[at]).abs()).any(gap => gap > 30)
      }
    }
  }
}
