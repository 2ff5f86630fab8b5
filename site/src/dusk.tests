import test_tabs { BrowserTab, css, wait }
import ./player {
  camera_of, canvas, clear_of_ring, click_tile, figures, lay, open_meadow, open_with, text_of,
}
import ./rules/samples { played, twelfth_morning }
import ./rules/survey { Survey }
import ./scene/flight { Flight }
import ./scene/murmuration { Airspace }
import ./scene/space { Point }

with test_tabs

// This has 180 perches, and food for 160.
fn ready_for_dusk() -> BrowserTab {
  tab = open_meadow()
  lay(tab, "Reeds", [46, 60, 72, 32])
  expect tab.is_disabled("Watch the dusk")
  click_tile(tab, 33)
  tab
}

test "the flock that was forecast flies, lands and is reported" {
  tab = ready_for_dusk()
  tab.click("Watch the dusk")
  expect tab.is_visible("Flocks rise from the grass.")
  wait(7s)
  expect tab.is_visible("They find each other.") and tab.is_visible("0 of 160 have landed")
  wait(9s)
  expect tab.is_visible("Down they pour, into the deepest reeds first.")
  expect not tab.is_visible("0 of 160 have landed")
  wait(3s)
  expect tab.is_visible("That was the season's first evening.")
  expect figures(tab) == ["160 starlings", "160", "180"]

  tab.click("Next morning")
  expect tab.is_visible("5 tiles until dusk") and tab.is_disabled("Undo")
}

test "a double click, a stray click or a second viewing changes nothing" {
  tab = ready_for_dusk()
  tab.double_click("Watch the dusk")
  click_tile(tab, 97)
  tab.double_click("Skip to nightfall")
  tab.double_click("Watch again")
  expect tab.is_visible("0 of 160 have landed")
  tab.click("Skip to nightfall")
  expect tab.is_visible("That was the season's first evening.")
  tab.double_click("Next morning")
  expect tab.is_visible("5 tiles until dusk")
}

test "the display waits while the tab is hidden" {
  tab = ready_for_dusk()
  tab.click("Watch the dusk")
  tab.hide()
  wait(1m)
  tab.show()
  wait(1s)
  expect tab.is_visible("Flocks rise from the grass.")
}

test "a path to the bed brings a volunteer, who lays a sixth tile" {
  set_time_limit(120s)
  tab = ready_for_dusk()
  tab.click("Watch the dusk")
  tab.click("Skip to nightfall")
  expect tab.has_text(css(".hint"), "Nobody came to watch.")
  tab.click("Next morning")
  wait(2s)

  lay(tab, "Path", [87, 73])
  lay(tab, "Water", [34, 47])
  lay(tab, "Pasture", [35])
  tab.click("Watch the dusk")
  tab.click("Skip to nightfall")
  expect figures(tab) == ["240 starlings", "320", "240"]
  expect tab.is_visible("That's 80 more than last night.")
  expect text_of(tab, ".hint") == "With 1 volunteer, you can lay 6 tiles tomorrow."
  tab.click("Next morning")
  expect tab.is_visible("6 tiles until dusk") and tab.count(css(".pips span")) == 6
}

// Where the first evening's birds should be at this time, and where the ringed one should be.
fn birds_at(tab: BrowserTab, time: F64) -> (List<Point>, Point) {
  survey = Survey(played(:meadow, ["r46 r60 r72 r32 r33"]).current.marsh)
  flight = Flight(survey, ringed_roost: 45)
  air = Airspace(flight, camera_of(tab).looking_up(1.0), time, 0.0)
  spots = flight.birds.map(bird => air.position(bird, survey))
  (spots, spots[flight.ringed else panic("she isn't in the flock")])
}

fn expect_birds_only_at(tab: BrowserTab, time: F64, other_time: F64) {
  (spots, her) = birds_at(tab, time)
  expect spots.size == 160 and clear_of_ring(tab, her, spots).all(spot => is_dark(tab, spot))
  expect not birds_at(tab, other_time).0.any(spot => is_dark(tab, spot))
}

fn is_dark(tab: BrowserTab, spot: Point) -> Bool { tab.color_at(canvas(), spot.x, spot.y).r < 35 }

test "every bird is drawn in the cloud, and then on its perch" {
  set_time_limit(120s)
  tab = ready_for_dusk()

  // This stills the wind, so that the test knows where each reed is.
  tab.set_reduced_motion(true)
  tab.click("Watch the dusk")
  wait(10s)
  expect_birds_only_at(tab, 10.0, 60.0)
  tab.click("Skip to nightfall")
  wait(1s)
  expect_birds_only_at(tab, 60.0, 10.0)
}

test "a dusk with no birds is short, and says so" {
  tab = open_meadow()
  lay(tab, "Path", [58, 0, 1, 2, 3])
  tab.click("Watch the dusk")
  expect tab.is_visible("The sky stays empty.")
  wait(4s)
  expect figures(tab) == ["No starlings", "0", "0"] and tab.is_visible("Next morning")
}

test "the twelfth dusk ends the season" {
  set_time_limit(120s)
  tab = open_with(twelfth_morning(:meadow))
  lay(tab, "Path", [0, 1, 12, 25, 104, 105, 115, 116])
  tab.click("Watch the dusk")
  tab.click("Skip to nightfall")
  expect tab.is_visible("The season is over. Its largest flock was 1,620.")
  expect tab.is_visible("That's the same as last night.")
  expect tab.count(css(".stars .earned")) == 1 and text_of(tab, ".goal") == "Second star at 2,000"
  expect text_of(tab, ".actions button") == "Another field | Stay for the winter"
}
