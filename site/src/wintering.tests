// Playing the days of a winter.
import json
import test_tabs { BrowserTab, css, wait }
import ./player { figures, lay, open_with, press, put_save, save_of, saved_text, text_of }
import ./rules/samples { idled, twelfth_night, wintering }
import ./words

with test_tabs

fn outlook(tab: BrowserTab) -> Text { text_of(tab, ".outlook li") }

fn pass_the_night(tab: BrowserTab) {
  press(tab, ["Watch the dusk", "Watch", "Skip to nightfall", "Next morning"])
}

test "staying for the winter draws its weather once, for every reload and every tab" {
  set_time_limit(120s)
  (tab, watching) = (open_with(twelfth_night(:meadow)), open_with(none))
  expect outlook(tab) == ""
  tab.double_click("Stay for the winter")
  expect tab.count(css(".outlook li")) == 3 and tab.count(css("dialog")) == 0
  drawn = outlook(tab)

  wait(2s)
  lay(tab, "Reeds", [104])
  tab.click("Undo")
  expect tab.is_disabled("Undo")
  tab.reload()
  for shown in [tab, watching, open_with(none)] {
    expect shown.is_visible("Day 1 of 8") and shown.is_visible("5 tiles until dusk")
    expect outlook(shown) == drawn
  }
}

test "a tab that slept through the start of a winter can't draw its weather again" {
  set_time_limit(120s)
  tab = open_with(twelfth_night(:meadow))
  begun = saved_text(wintering(:meadow, [:gale, :fog, :gale]))
  put_save(tab, begun, is_heard: false)
  tab.click("Stay for the winter")
  expect save_of(tab) == begun and tab.is_visible(words.caught_up)
  expect outlook(tab) == "Today Gale | Day 2 Fog | Day 3 Gale"
}

test "a dusk asks before it loses tiles, and Cancel leaves the day as it was" {
  set_time_limit(120s)
  tab = open_with(wintering(:meadow, [:fog]))
  lay(tab, "Path", [0])
  tab.hover("Watch the dusk")
  before = (tab.screen(), save_of(tab))
  tab.click("Watch the dusk")
  expect tab.is_visible("4 unlaid tiles will be lost.")
  tab.click("Cancel")
  expect (tab.screen(), save_of(tab)) == before

  lay(tab, "Path", [1, 12, 25])
  tab.press("d")
  expect tab.is_visible("1 unlaid tile will be lost.")
  tab.press("escape")
  lay(tab, "Path", [104])
  tab.click("Watch the dusk")
  expect tab.is_visible("0 of 3,200 have landed")
}

test "agreeing to end one day doesn't end another that was saved while the question was open" {
  set_time_limit(120s)
  var season = wintering(:meadow, [])
  tab = open_with(season)
  tab.click("Watch the dusk")
  expect season.end_day() and season.begin_day()
  put_save(tab, saved_text(season), is_heard: each(true, false))
  tab.click("Watch")
  expect save_of(tab) == saved_text(season)
  expect tab.is_visible("Day 2 of 8") and tab.is_visible(words.caught_up)
}

test "the figures follow a frost through each move, and the fog finds the marsh as it was laid" {
  set_time_limit(120s)
  tab = open_with(wintering(:meadow, [:frost, :fog, :gale, :flood]))
  expect figures(tab) == ["1,600 starlings", "1,600", "1,680"]
  expect outlook(tab) == "Today Frost | Day 2 Fog | Day 3 Gale"
  expect text_of(tab, ".effect") == "Water by dry land or the fence is ice, and ice is dry land."
  lay(tab, "Water", [48])
  expect tab.is_visible("That's there already.")
  lay(tab, "Water", [44])
  expect figures(tab)[2] == "1,560"
  tab.click("Undo")
  lay(tab, "Reeds", [48])
  expect figures(tab) == ["1,680 starlings", "1,680", "1,800"]

  tab.click("Undo")
  pass_the_night(tab)
  expect figures(tab) == ["3,200 starlings", "3,200", "3,780"] and tab.is_disabled("Undo")
  expect outlook(tab) == "Today Fog | Day 3 Gale | Day 4 Flood"
  expect text_of(tab, ".effect") == "Pasture feeds birds only within two steps of a roost."
}

test "reeds bring a flooded path out of the water, and its volunteers come the next day" {
  set_time_limit(120s)
  tab = open_with(wintering(:meadow, [:flood]))
  expect figures(tab) == ["2,080 starlings", "2,080", "4,320"]
  lay(tab, "Pasture", [49])
  expect tab.is_visible("That's there already.")
  lay(tab, "Reeds", [87])
  expect figures(tab) == ["2,080 starlings", "2,080", "4,140"]
  pass_the_night(tab)
  expect tab.is_visible("4 tiles until dusk")
}

test "random clicks and keys break nothing in winter" {
  set_time_limit(5m)
  open_with(idled(wintering(:oaks, []), 6)).run_random_steps(60)
}

test "another winter asks first, begins from the twelfth night, and keeps the best total" {
  set_time_limit(120s)
  var season = wintering(:meadow, [])
  season.lay(:reeds, 48)
  season = idled(season, 8)
  tab = open_with(season)
  press(tab, ["Another winter", "Cancel"])
  expect save_of(tab) == saved_text(season)

  press(tab, ["Another winter", "Start"])
  expect text_of(tab, ".whereabouts p") == "Day 1 of 8 | Winter total 0"
  expect tab.is_visible("5 tiles until dusk") and tab.is_focused("The marsh")
  old_order = json.encode(season.current.order)
  expect save_of(tab) is some(save) and not save.contains(old_order)
  wait(2s)
  lay(tab, "Water", [48])
  expect tab.is_visible("That's there already.")

  tab.click("Choose a field")
  expect text_of(tab, ".best-winter") == "Best winter {season.current.total().with_commas()}"
}
