import test_tabs { css }
import ./player { open_meadow, open_still, open_with, press_keys, text_of }
import ./rules/samples { wintering }
import ./rules/season { Season }

with test_tabs

test "the help can be read and closed, and keys pressed over it make no moves" {
  tab = open_meadow()
  press_keys(tab, ["up", "2", "enter"])
  tab.click("How to play")
  expect text_of(tab, ".slice span") == "dry | 0 | 60 | 120 | 180 | 120 | 60 | 0 | dry"
  tab.press("ctrl+z")
  tab.click("Back to the marsh")
  expect tab.is_visible("4 tiles until dusk")
}

test "the help says that a slide or a hold lays nothing" {
  set_time_limit(120s)
  tab = open_still(Season(:meadow), 320, 568, device: :touch_screen)
  tab.tap("How to play")
  expect tab.has_text(css("dialog"), "A slide or a hold lays nothing.")
}

test "the help says how to tell a volunteer" {
  tab = open_meadow()
  tab.click("How to play")
  expect tab.has_text(css("dialog"), "Volunteers wear orange and carry a flag.")
}

test "the help tells of the ringed starling" {
  set_time_limit(120s)
  tab = open_meadow()
  tab.click("How to play")
  expect tab.is_visible("The ringed starling")
  expect tab.has_text(css("dialog"), "she goes back to the tile where she last slept")
}

test "the help gives the winter's rules" {
  set_time_limit(120s)
  tab = open_with(wintering(:oaks, []))
  tab.click("How to play")
  expect tab.texts(css("dialog li strong"))[4..] == ["Frost", "Flood", "Gale", "Fog"]
  expect tab.has_text(
    css("dialog"),
    "8,000 at Long Meadow, or 6,500 at Miller's Dike, or 5,000 at Six Oaks",
  )
}
