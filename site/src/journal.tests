import test_tabs { css }
import ./player { open_meadow, open_with }
import ./rules/samples { idled, played, wintering }

with test_tabs

test "the journal is empty until the first dusk" {
  tab = open_meadow()
  tab.click("Journal")
  expect tab.is_visible("The first entry comes at dusk.")
}

test "the journal lists each evening" {
  tab = open_with(played(:meadow, ["r46 r60 r72 r32 r33", "=87 =73 ~34 ~47 g35"]))
  tab.click("Journal")
  expect tab.texts(css("tbody tr")) == ["1 160 160 180 0", "2 240 320 240 1"]
  expect tab.bounding_boxes(css(".flock span")).map(bar => bar.width.round()) == [84.0, 128.0]
}

test "the journal adds a winter's evenings with their weather, and scales its bars to them" {
  set_time_limit(120s)
  var season = wintering(:oaks, [:fog])
  for tile in [85, 98] { season.lay(:reeds, tile) }
  tab = open_with(idled(season, 1))
  tab.click("Journal")
  expect tab.texts(css("tbody tr"))[12].starts_with("Winter 1 Fog 2,520 ")
  expect tab.bounding_boxes(css(".flock span"))[11..].map(bar => bar.width.round())
    == [124.0, 128.0]
}

test "the journal sorts a winter's evenings among the season's by flock, and after them by day" {
  set_time_limit(120s)
  tab = open_with(idled(wintering(:meadow, [:fog, :flood, :gale]), 3))
  tab.click("Journal")
  for _ in 0..2 { tab.click(css("th span", text: "Starlings")) }
  expect tab.texts(css("tbody tr"))[..5] == [
    "12 3,780 3,840 3,780 3",
    "Winter 1 Fog 3,200 3,200 3,780 3",
    "Winter 3 Gale 2,640 3,200 2,640 0",
    "Winter 2 Flood 2,080 2,080 4,320 0",
    "11 1,620 3,040 1,620 3",
  ]

  tab.click(css("th span", text: "Day"))
  expect tab.texts(css("tbody tr > :first-child"))
    == List.filled_by(12, day => "{day + 1}") + ["Winter 1 Fog", "Winter 2 Flood", "Winter 3 Gale"]
}
