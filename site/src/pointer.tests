// The mouse, on a field that moves under it. Fingers are in fingers.tests.
import test_tabs { BrowserTab, wait }
import ./player { figures, lay, open_meadow, point_at_tile, save_of, text_of }

with test_tabs

// The view is still on the sky, and has yet to tilt back to the field.
fn at_second_sunrise() -> BrowserTab {
  tab = open_meadow()
  lay(tab, "Reeds", [46, 60, 72, 32, 33])
  tab.click("Pasture")
  tab.click("Watch the dusk")
  wait(3s)
  tab.click("Skip to nightfall")
  tab.click("Next morning")
  tab
}

test "the preview follows the field as it tilts under a resting pointer" {
  set_time_limit(120s)
  tab = at_second_sunrise()
  point_at_tile(tab, 59)
  wait(2s)
  expect text_of(tab, ".hint")
    == "Reeds 2 steps from dry land, with 60 perches. Pasture here: −180 perches, −160 food."
  tab.pointer_down()
  tab.pointer_up()
  expect figures(tab) == ["No starlings", "0", "0"]
}

// The save that a move leaves. The move is then undone.
fn save_after(tab: BrowserTab, move: fn()) -> Text? {
  move()
  saved = save_of(tab)
  tab.press("ctrl+z")
  saved
}

test "however the view has moved, a click lays the tile that's marked, as Enter does" {
  set_time_limit(120s)
  tab = at_second_sunrise()
  point_at_tile(tab, each(28, 54, 80))
  for (width, height) in [(1280, 800), (900, 1000), (600, 900), (1500, 720)] {
    tab.resize(width, height)
    wait(2s)
    marked = save_after(tab, () => tab.press("enter"))
    clicked = save_after(tab, () => {
      tab.pointer_down()
      tab.pointer_up()
    })

    expect clicked == marked
  }
}
