import test_tabs { css }
import ./player { open_meadow, open_with }
import ./rules/samples { idled, played, wintering }

with test_tabs

test "the journal is empty until the first dusk" {
  tab = open_meadow()
  tab.click("Journal")
  expect tab.is_visible("The first entry comes at dusk.")
}

test "the journal lists each evening" {
  tab = open_with(played(:meadow, ["r46 r60 r72 r32 r33", "=87 =73 ~34 ~47 g35"]))
  tab.click("Journal")
  expect tab.texts(css("tbody tr")) == ["1 160 160 180 0", "2 240 320 240 1"]
  expect tab.bounding_boxes(css(".flock span")).map(bar => bar.width.round()) == [84.0, 128.0]
}

test "the journal adds a winter's evenings with their weather, and scales its bars to them" {
  set_time_limit(120s)
  var season = wintering(:oaks, [:fog])
  for tile in [85, 98] { season.lay(:reeds, tile) }
  tab = open_with(idled(season, 1))
  tab.click("Journal")
  expect tab.texts(css("tbody tr"))[12].starts_with("Winter 1 Fog 2,520 ")
  expect tab.bounding_boxes(css(".flock span"))[11..].map(bar => bar.width.round())
    == [124.0, 128.0]
}
