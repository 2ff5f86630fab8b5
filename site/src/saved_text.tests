// The exact text of a save. Players have it in their browsers, so it mustn't change.
import test_tabs
import ./player { figures, open_with, open_with_text, press, save_of, text_of }
import ./rules/samples { wintering }
import ./words

with test_tabs

// The recorded season at Long Meadow, and then a fog, a flood and a gale with no tile laid.
const third_winter_night = [
  `{"season":{"site":"meadow","marsh":{"ground":["drained","drained","pasture","reeds","water",`,
  `"water","reeds","reeds","reeds","water","pasture","oak","drained","oak","pasture","water",`,
  `"reeds","reeds","reeds","reeds","reeds","reeds","water","pasture","drained","drained",`,
  `"drained","pasture","reeds","reeds","reeds","reeds","reeds","reeds","reeds","reeds","water",`,
  `"pasture","drained","pasture","water","reeds","reeds","reeds","reeds","reeds","reeds","reeds",`,
  `"water","pasture","pasture","drained","drained","pasture","water","reeds","reeds","reeds",`,
  `"reeds","reeds","reeds","reeds","water","pasture","water","drained","pasture","water","reeds",`,
  `"reeds","reeds","reeds","reeds","reeds","water","path","pasture","drained","drained",`,
  `"pasture","pasture","water","reeds","reeds","reeds","reeds","reeds","water","path","drained",`,
  `"drained","drained","water","pasture","water","reeds","water","water","water","water","path",`,
  `"drained","drained","drained","drained","drained","pasture","pasture","pasture","pasture",`,
  `"pasture","pasture","pasture","pasture","gate","drained","drained"]},"laid_today":0,`,
  `"evenings":[{"food":160,"perches":60,"volunteers":0},{"food":240,"perches":240,`,
  `"volunteers":1},{"food":400,"perches":300,"volunteers":1},{"food":640,"perches":600,`,
  `"volunteers":3},{"food":800,"perches":660,"volunteers":3},{"food":720,"perches":660,`,
  `"volunteers":3},{"food":800,"perches":720,"volunteers":3},{"food":960,"perches":840,`,
  `"volunteers":3},{"food":1040,"perches":960,"volunteers":3},{"food":2080,"perches":1320,`,
  `"volunteers":3},{"food":3040,"perches":1620,"volunteers":3},{"food":3840,"perches":3780,`,
  `"volunteers":3}],"awaits_morning":false,"ringed":{"tile":58,"arrival":"back"},`,
  `"winter":{"order":["fog","flood","gale","frost","flood","frost","fog","gale"],`,
  `"marsh":{"ground":["drained","drained","pasture","reeds","water","water","reeds","reeds",`,
  `"reeds","water","pasture","oak","drained","oak","pasture","water","reeds","reeds","reeds",`,
  `"reeds","reeds","reeds","water","pasture","drained","drained","drained","pasture","reeds",`,
  `"reeds","reeds","reeds","reeds","reeds","reeds","reeds","water","pasture","drained","pasture",`,
  `"water","reeds","reeds","reeds","reeds","reeds","reeds","reeds","water","pasture","pasture",`,
  `"drained","drained","pasture","water","reeds","reeds","reeds","reeds","reeds","reeds","reeds",`,
  `"water","pasture","water","drained","pasture","water","reeds","reeds","reeds","reeds","reeds",`,
  `"reeds","water","path","pasture","drained","drained","pasture","pasture","water","reeds",`,
  `"reeds","reeds","reeds","reeds","water","path","drained","drained","drained","water",`,
  `"pasture","water","reeds","water","water","water","water","path","drained","drained",`,
  `"drained","drained","drained","pasture","pasture","pasture","pasture","pasture","pasture",`,
  `"pasture","pasture","gate","drained","drained"]},"laid_today":0,"evenings":[{"food":3200,`,
  `"perches":3780,"volunteers":3},{"food":2080,"perches":4320,"volunteers":0},{"food":3200,`,
  `"perches":2640,"volunteers":0}],"is_night":true,"ringed":{"tile":58,"arrival":"back"}}},`,
  `"records":[["meadow",3780]],"winter_records":[["meadow",7920]]}`,
].join("")

test "a winter's third night is saved as just this text" {
  set_time_limit(120s)
  tab = open_with(wintering(:meadow, [:fog, :flood, :gale]))
  for day in 1..=3 {
    if day > 1 { tab.click("Next morning") }
    press(tab, ["Watch the dusk", "Watch", "Skip to nightfall"])
  }

  expect save_of(tab) == third_winter_night
}

test "that text opens on its night, with no notice" {
  set_time_limit(120s)
  tab = open_with_text(third_winter_night)
  expect text_of(tab, ".whereabouts > *") == "Long Meadow | Day 3 of 8 | Winter total 7,920"
  expect figures(tab) == ["2,640 starlings", "3,200", "2,640"] and tab.is_visible("Next morning")
  expect not tab.is_visible(words.damaged_save) and text_of(tab, ".toast") == ""
}
