// The first day that README.md shows, followed just as it's written.
import test_tabs { wait }
import ./player { click_tile, figures, open_with, press_keys, text_of }

with test_tabs

test "the README's first day gives its figures, by the mouse or by the keys" {
  set_time_limit(120s)
  uses_keys = each(false, true)
  tab = open_with(none)
  tab.click("Long Meadow")
  wait(2s)
  expect figures(tab) == ["60 starlings", "160", "60"]

  moves: List<(Int, List<Str>, List<Text>)> = [
    (46, ["up", "up", "right", "enter"], ["60 starlings", "160", "60"]),
    (60, ["down", "right", "enter"], ["60 starlings", "160", "60"]),
    (72, ["down", "left", "enter"], ["120 starlings", "160", "120"]),
    (33, ["up", "up", "up", "enter"], ["120 starlings", "160", "120"]),
    (32, ["left", "enter"], ["160 starlings", "160", "180"]),
  ]
  for (tile, keys, shown) in moves {
    if uses_keys { press_keys(tab, keys) } else { click_tile(tab, tile) }
    expect figures(tab) == shown
  }

  expect text_of(tab, ".advice") == "There's room for 20 more. Add pasture."
  tab.click("Watch the dusk")
  wait(20s)
  expect figures(tab) == ["160 starlings", "160", "180"]
  expect tab.is_visible("A ringed starling has joined the flock.")
  tab.click("Next morning")
  expect tab.is_visible("Day 2 of 12")
}
