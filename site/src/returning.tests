// Leaving the marsh, and coming back to it.
import test_tabs { BrowserTab, css, wait }
import ./player { figures, lay, open_meadow, open_with, press, save_of, saved_text, text_of }
import ./rules/samples { idled, played, twelfth_morning, twelfth_night, wintering }
import ./rules/season { Season }
import ./rules/sites { Site }

with test_tabs

fn in_first_display() -> BrowserTab {
  tab = open_meadow()
  lay(tab, "Path", [87, 73, 72, 60, 61])
  tab.click("Watch the dusk")
  wait(1s)
  tab
}

fn expect_first_night(tab: BrowserTab) {
  expect tab.is_visible("Day 1 of 12") and tab.is_visible("That was the season's first evening.")
  expect figures(tab) == ["60 starlings", "160", "60"]
  expect text_of(tab, ".dock button") == "Watch again | Next morning"
}

test "an evening outlasts reloads until Next morning is pressed, and is counted once" {
  set_time_limit(120s)
  tab = in_first_display()
  tab.reload()
  expect_first_night(tab)
  tab.click("Watch again")
  expect tab.is_visible("0 of 60 have landed")

  for _ in 0..2 { tab.reload() }
  tab.click("Journal")
  expect tab.texts(css("tbody tr")) == ["1 60 160 60 0"]
  tab.click("Back to the marsh")

  tab.click("Next morning")
  tab.reload()
  expect tab.is_visible("Day 2 of 12") and tab.is_visible("5 tiles until dusk")
}

test "a field's card names the evening that was left, and opens its night" {
  set_time_limit(120s)
  tab = in_first_display()
  tab.click("Choose a field")
  expect text_of(tab, "#about-meadow") == "Go back to the evening of day 1."
  tab.click("Long Meadow")
  expect_first_night(tab)
}

test "a finished marsh's card says so, and opens its last night without asking" {
  set_time_limit(120s)
  tab = open_with(twelfth_night(:meadow))
  tab.click("Another field")
  expect text_of(tab, "#about-meadow") == "Season finished. Your best is 3,780 starlings."
  expect tab.count(css(".stars .earned")) == 3
  press(tab, ["Six Oaks", "Cancel", "Long Meadow"])
  expect tab.is_visible("Day 12 of 12") and figures(tab)[0] == "3,780 starlings"
  tab.click("Watch again")
  expect tab.is_visible("0 of 3,780 have landed")
}

test "a double click on a card presses none of the night's buttons, which come up under it" {
  set_time_limit(120s)
  var season = Season(:oaks)
  for tile in 0..5 { season.lay(:water, tile) }
  expect season.end_day()
  tab = open_with(season)
  tab.resize(each(568, 740), 360)
  tab.click("Choose a field")
  tab.double_click("Six Oaks")
  expect text_of(tab, ".dock button") == "Watch again | Next morning"
}

type WayBack = reload | card

// Coming back shows this day and these buttons, and leaves the save as it was.
fn expect_back_at(tab: BrowserTab, way: WayBack, day: Int, buttons: Str) {
  saved = save_of(tab)
  match way {
    :reload => tab.reload()
    :card => press(tab, ["Choose a field", "Long Meadow"])
  }

  expect tab.is_visible("Day {day} of 12") and text_of(tab, ".again, .actions button") == buttons
  expect save_of(tab) == saved
}

test "wherever in a day the marsh is left, and however, it's found as it was" {
  set_time_limit(5m)
  way = each(WayBack.reload, WayBack.card)
  (by_day, by_night) = ("Undo | Watch the dusk", "Watch again | Next morning")
  tab = open_with(played(:meadow, ["r46 r60 r72 r32 r33"]))
  expect_back_at(tab, way, 2, by_day)
  lay(tab, "Path", [87, 73])
  expect_back_at(tab, way, 2, by_day)
  wait(2s)
  lay(tab, "Water", [34, 47])
  lay(tab, "Pasture", [35])
  expect_back_at(tab, way, 2, by_day)

  tab.click("Watch the dusk")
  expect_back_at(tab, way, 2, by_night)
  expect_back_at(tab, way, 2, by_night)
  tab.click("Watch again")
  expect_back_at(tab, way, 2, by_night)

  tab.click("Next morning")
  expect_back_at(tab, way, 3, by_day)
  expect tab.is_visible("6 tiles until dusk")
}

test "on any field, and however far on, a marsh's own card opens just what a reload does" {
  set_time_limit(5m)
  site = each(Site.meadow, Site.dike, Site.oaks)
  var barely_begun = Season(site)
  barely_begun.lay(:water, 0)
  for season in [barely_begun, twelfth_morning(site), twelfth_night(site)] {
    tab = open_with(season)
    opened = tab.screen()
    press(tab, ["Choose a field", site.title])
    expect tab.screen() == opened and save_of(tab) == saved_text(season)
    tab.close()
  }
}

test "a card names the winter's day, and opens just what a reload does" {
  set_time_limit(120s)
  var season = idled(wintering(:dike, []), 3)
  for card in ["Go back to the evening of winter day 3.", "Carry on from winter day 4."] {
    tab = open_with(season)
    opened = tab.screen()
    tab.click("Choose a field")
    expect text_of(tab, "#about-dike") == card and tab.count(css(".outlook")) == 0
    tab.click("Miller's Dike")
    expect tab.screen() == opened and save_of(tab) == saved_text(season)
    tab.close()
    _ = season.begin_day()
  }
}
