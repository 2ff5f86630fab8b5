// Leaving the marsh, and coming back to it.
import test_tabs { BrowserTab, css, wait }
import ./player { figures, lay, open_meadow, text_of }

with test_tabs

fn in_first_display() -> BrowserTab {
  tab = open_meadow()
  lay(tab, "Path", [87, 73, 72, 60, 61])
  tab.click("Watch the dusk")
  wait(1s)
  tab
}

fn expect_first_night(tab: BrowserTab) {
  expect tab.is_visible("Day 1 of 12") and tab.is_visible("That was the season's first evening.")
  expect figures(tab) == ["60 starlings", "160", "60"]
  expect text_of(tab, ".dock button") == "Watch again | Next morning"
}

test "an evening outlasts reloads until Next morning is pressed, and is counted once" {
  set_time_limit(120s)
  tab = in_first_display()
  tab.reload()
  expect_first_night(tab)
  tab.click("Watch again")
  expect tab.is_visible("0 of 60 have landed")

  for _ in 0..2 { tab.reload() }
  tab.click("Journal")
  expect tab.texts(css("tbody tr")) == ["1 60 160 60 0"]
  tab.click("Back to the marsh")

  tab.click("Next morning")
  tab.reload()
  expect tab.is_visible("Day 2 of 12") and tab.is_visible("5 tiles until dusk")
}

test "a field's card names the evening that was left, and opens its night" {
  set_time_limit(120s)
  tab = in_first_display()
  tab.click("Choose a field")
  expect text_of(tab, "#about-meadow") == "Go back to the evening of day 1."
  tab.click("Long Meadow")
  expect_first_night(tab)
}
