import test_tabs { wait }
import ./player { figures, open_meadow, point_at_tile, press_keys, save_of, saved_text, text_of }
import ./rules/season { Season }

with test_tabs

test "a whole day can be played from the keyboard" {
  set_time_limit(120s)
  tab = open_meadow()
  press_keys(tab, [
    "right", "right", "right", "enter", "up", "left", "enter", "down", "down", "2", "space",
  ])

  expect figures(tab) == ["120 starlings", "160", "120"]
  tab.press("d")
  expect tab.is_visible("2 tiles until dusk")

  press_keys(tab, ["3", "right", "enter", "ctrl+z", "enter", "right", "enter", "d", "enter"])

  expect figures(tab) == ["120 starlings", "400", "120"]
  press_keys(tab, ["ctrl+z", "enter", "up"])
  expect tab.is_visible("Day 2 of 12") and tab.is_visible("5 tiles until dusk")
  expect tab.is_focused("The marsh")
}

test "the cursor stops at the fence" {
  set_time_limit(120s)
  tab = open_meadow()
  tab.resize(960, 600)
  tab.click("Path")
  for _ in 0..4 { tab.press("shift+tab") }
  expect tab.is_focused("The marsh")
  for _ in 0..7 { tab.press("up") }
  for _ in 0..9 { tab.press("left") }
  tab.press("enter")

  var season = Season(:meadow)
  season.lay(:path, 0)
  expect save_of(tab) == saved_text(season)
}

test "the arrows follow the screen when the field is turned" {
  tab = open_meadow()
  tab.resize(390, 800)
  wait(1s)
  press_keys(tab, ["left", "left"])
  expect text_of(tab, ".hint") == "Open water. Reeds here: no change yet."
}

test "the arrows take the cursor from a resting pointer, and one that leaves takes it away" {
  tab = open_meadow()
  point_at_tile(tab, 58)
  tab.press("right")
  wait(1s)
  expect text_of(tab, ".hint") == "Reeds, too near dry land to sleep in."

  point_at_tile(tab, 58)
  tab.hover("Water")
  wait(1s)
  expect text_of(tab, ".hint") == "Choose a tile below, and then a place for it in the field."
}
