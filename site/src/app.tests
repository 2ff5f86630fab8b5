import test_tabs { css }
import ./player { figures, ground_color, lay, open_meadow, text_of }

with test_tabs

test "the forecast is the smaller of food and perches, and says which is short" {
  tab = open_meadow()
  expect figures(tab) == ["60 starlings", "160", "60"]
  expect text_of(tab, ".advice") == "There's food for 100 more. Deepen the reedbed."

  lay(tab, "Reeds", [46, 60, 72, 32, 33])
  expect figures(tab) == ["160 starlings", "160", "180"]
  expect text_of(tab, ".advice") == "There's room for 20 more. Add pasture."
  expect tab.attribute(css(".perches .used"), "style") == "width: 88%;"
  expect tab.attribute(css(".perches .spare"), "style") == "width: 100%;"
}

test "a path that cuts into the bed leaves nowhere to sleep" {
  tab = open_meadow()
  lay(tab, "Path", [59])
  expect figures(tab) == ["No starlings", "0", "0"]
  expect tab.has_text(css(".advice"), "Nowhere is safe.")
}

test "a tile is drawn where it's laid, and goes when it's undone" {
  tab = open_meadow()
  lay(tab, "Pasture", [82])
  lay(tab, "Water", [80])
  (grass, water) = (ground_color(tab, 82), ground_color(tab, 80))
  expect grass.g > grass.r > grass.b and water.b > water.g > water.r
  expect tab.is_visible("3 tiles until dusk")

  tab.click("Undo")
  soil = ground_color(tab, 80)
  expect soil.r > soil.g > soil.b
  tab.click("Undo")
  expect tab.is_visible("5 tiles until dusk") and tab.is_disabled("Undo")
}

test "random clicks and keys break nothing" {
  set_time_limit(120s)
  open_meadow().run_random_steps(60)
}
