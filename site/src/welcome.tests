import test_tabs { BrowserTab, TestColor, css, wait }
import ./player { figures, lay, open_meadow, open_with, press, save_of, saved_text, text_of }
import ./rules/samples { twelfth_night }

with test_tabs

test "a first visit offers the sites, and choosing one starts its season" {
  tab = open_with(none)
  expect text_of(tab, "h1") == "Reeds for the Starlings"
  tab.click("Six Oaks")
  expect text_of(tab, ".whereabouts > *") == "Six Oaks | Day 1 of 12 | First star at 700"
  expect figures(tab) == ["No starlings", "0", "0"]
  expect tab.is_visible("Choose a tile below, and then a place for it in the field.")
}

test "a season with no tile laid keeps its card's summary, and is given up without asking" {
  tab = open_with(none)
  press(tab, ["Long Meadow", "Choose a field"])
  expect text_of(tab, "#about-meadow") == "Open ground, and one last tuft of the old marsh."
  tab.click("Six Oaks")
  expect text_of(tab, "h1") == "Six Oaks" and tab.count(css("dialog")) == 0
}

test "a season that's under way is only given up after asking" {
  tab = open_meadow()
  lay(tab, "Reeds", [46])
  tab.click("Choose a field")
  tab.click("Miller's Dike")
  tab.click("Cancel")
  expect tab.is_visible("Carry on from day 1.")
  tab.click("Long Meadow")
  expect tab.is_visible("4 tiles until dusk")

  tab.click("Start again")
  tab.click("Start")
  expect tab.is_visible("5 tiles until dusk") and tab.is_disabled("Undo")
}

test "a finished marsh is only given up after asking" {
  season = twelfth_night(:meadow)
  tab = open_with(season)
  button = each("Start again", "Miller's Dike", "Six Oaks")
  if button != "Start again" { tab.click("Choose a field") }
  tab.click(button)
  expect tab.is_visible("Your marsh at Long Meadow will be lost. Your best flocks are kept.")
  tab.click("Cancel")
  expect save_of(tab) == saved_text(season)
}

test "the cloud behind the title swirls, unless less motion is asked for" {
  tab = open_with(none)
  wait(1s)
  moving = sky_sample(tab)
  wait(1s)
  expect sky_sample(tab) != moving

  tab.set_reduced_motion(true)
  wait(1s)
  still = sky_sample(tab)
  wait(1s)
  expect sky_sample(tab) == still
}

fn sky_sample(tab: BrowserTab) -> List<TestColor> {
  List.filled_by(20, step => tab.color_at(css("canvas"), 340.0 + 30.0 * F64(step), 215.0))
}
