import test_tabs { css }
import ./player {
  camera_of, canvas, figures, ground_color, lay, open_meadow, open_with, point_at_tile, text_of,
}
import ./rules/samples { twelfth_morning, wintering }
import ./rules/weather { Weather }
import ./scene/space { center_of }

with test_tabs

test "the forecast is the smaller of food and perches, and says which is short" {
  tab = open_meadow()
  expect figures(tab) == ["60 starlings", "160", "60"]
  expect text_of(tab, ".advice") == "There's food for 100 more. Deepen the reedbed."

  lay(tab, "Reeds", [46, 60, 72, 32, 33])
  expect figures(tab) == ["160 starlings", "160", "180"]
  expect text_of(tab, ".advice") == "There's room for 20 more. Add pasture."
  expect tab.attribute(css(".perches .used"), "style") == "width: 88%;"
  expect tab.attribute(css(".perches .spare"), "style") == "width: 100%;"
}

test "a path that cuts into the bed leaves nowhere to sleep" {
  tab = open_meadow()
  lay(tab, "Path", [59])
  expect figures(tab) == ["No starlings", "0", "0"]
  expect tab.has_text(css(".advice"), "Nowhere is safe.")
}

test "a tile is drawn where it's laid, and goes when it's undone" {
  tab = open_meadow()
  lay(tab, "Pasture", [82])
  lay(tab, "Water", [80])
  (grass, water) = (ground_color(tab, 82), ground_color(tab, 80))
  expect grass.g > grass.r > grass.b and water.b > water.g > water.r
  expect tab.is_visible("3 tiles until dusk")

  tab.click("Undo")
  soil = ground_color(tab, 80)
  expect soil.r > soil.g > soil.b
  tab.click("Undo")
  expect tab.is_visible("5 tiles until dusk") and tab.is_disabled("Undo")
}

test "a mistake costs no tile, and is explained" {
  set_time_limit(120s)
  tab = open_meadow()
  lay(tab, "Reeds", [13])
  expect tab.is_visible("The oaks and the gate stay where they are.")
  lay(tab, "Reeds", [58])
  expect tab.is_visible("That's there already.")
  tab.point_at(canvas(), 300.0, 180.0)
  tab.pointer_down()
  tab.pointer_up()
  expect tab.is_visible("5 tiles until dusk")

  lay(tab, "Path", [0, 1, 2, 3, 4, 58])
  expect tab.is_visible("Today's tiles are all laid. Watch the dusk, or undo one.")
  expect figures(tab) == ["60 starlings", "160", "60"]
}

test "pointing at a tile says what it is, and what a move there would do" {
  tab = open_meadow()
  tab.click("Pasture")
  for (tile, hint) in [
    (58, "Reeds 2 steps from dry land, with 60 perches. Pasture here: −60 perches, −160 food."),
    (69, "Pasture that feeds 160."),
    (100, "A path, too far from a roost for a view. Pasture here: no change yet."),
    (13, "An oak, on dry land."),
    (60, "Drained field. Pasture here: +80 food."),
  ] {
    point_at_tile(tab, tile)
    expect text_of(tab, ".hint") == hint
  }

  expect figures(tab) == ["60 starlings", "160", "60"]
  lay(tab, "Pasture", [60])
  expect figures(tab) == ["60 starlings", "240", "60"]
}

test "pointing at a path says how many volunteers a move there would cost" {
  set_time_limit(120s)
  tab = open_with(twelfth_morning(:meadow))
  tab.click("Pasture")
  for (tile, hint) in [
    (100, "A path with a view of the roost. Pasture here: +160 food, −3 volunteers."),
    (75, "A path with a view of the roost. Pasture here: +160 food, −1 volunteer."),
    (114, "The gate, where visitors come in."),
  ] {
    point_at_tile(tab, tile)
    expect text_of(tab, ".hint") == hint
  }
}

test "with nothing pointed at, the tip follows the weather" {
  set_time_limit(120s)
  (weather, piece, tip) = each(
    (
      Weather.frost,
      "Reeds",
      "Reeds have perches once they're ringed by reeds or open water. Ice won't do.",
    ),
    (
      Weather.flood,
      "Pasture",
      "Pasture near a roost feeds 80 birds, or 160 beside one tile of water. Two flood it.",
    ),
    (
      Weather.gale,
      "Path",
      "In a gale, no path can come near enough to a roost to bring volunteers.",
    ),
  )
  tab = open_with(wintering(:meadow, [weather]))
  tab.click(piece)
  expect text_of(tab, ".hint") == tip
}

test "on a phone a tap lays a tile, an interrupted touch doesn't, and nothing is cut off" {
  tab = open_meadow()
  tab.resize(360, 700)
  pixel = camera_of(tab).project(center_of(60))
  tab.tap("Pasture")
  tab.finger_down(canvas(), pixel.x, pixel.y)
  tab.cancel_touch()
  expect tab.is_visible("5 tiles until dusk")
  tab.finger_down(canvas(), pixel.x, pixel.y)
  tab.finger_up()
  expect figures(tab) == ["60 starlings", "240", "60"]

  forecast = tab.bounding_box(css(".bulletin"))
  expect forecast.y + forecast.height < camera_of(tab).horizon()
  expect not tab.overflows_horizontally(css("html, .dock"))
}

test "random clicks and keys break nothing" {
  set_time_limit(120s)
  open_meadow().run_random_steps(60)
}
