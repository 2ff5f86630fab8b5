// What the page says and shows of the ringed starling.
import test_tabs { BrowserTab, wait }
import ./player {
  camera_of, canvas, figures, lay, open_still, point_at_tile, press, put_save, text_of,
}
import ./rules/grid { Tile }
import ./rules/roosting { Perch }
import ./rules/samples {
  idled, night_after, recorded, saved_without_ring, spoiled_season, twelfth_night, winning_moves,
  wintering,
}
import ./rules/season { Season }
import ./rules/sites { restored_marsh }
import ./rules/survey { Survey }
import ./rules/weather { Weather }
import ./scene/flight { Flight, merge_ends }
import ./scene/murmuration { Airspace }
import ./scene/reedbed { perch_point }
import ./scene/ring { Ring, ring_on_tile, ring_round_bird }
import ./scene/space { Point }
import ./words

with test_tabs

const joined = "A ringed starling has joined the flock."
const back = "The ringed starling is back in her old roost."
const moved = "The ringed starling has moved to a new roost."

fn line(tab: BrowserTab) -> Text { text_of(tab, ".ringed") }

// Whether the ring's color goes all the way round, and isn't in the middle.
fn shows(tab: BrowserTab, ring: Ring) -> Bool {
  rim = List.filled_by(8, eighth => ring.center.along(F64(eighth) / 8.0, ring.radius))
  rim.all(spot => is_bright(tab, spot)) and not is_bright(tab, ring.center)
}

fn is_bright(tab: BrowserTab, spot: Point) -> Bool {
  color = tab.color_at(canvas(), spot.x, spot.y)
  color.r < 100 and color.g > 220 and color.b > 210
}

// The roosts of this season's night whose first perch has a ring round it.
fn ringed_roosts(tab: BrowserTab, season: Season) -> List<Tile> {
  wait(1s)
  (survey, camera) =
    (Survey(season.current.marsh, season.current.weather()), camera_of(tab).looking_up(1.0))
  grid.all_tiles.filter(tile => {
    perch = perch_point(camera, survey, Perch { tile, seat: 0 }, 0.0)
    survey.perches[tile] > 0 and shows(tab, ring_round_bird(camera, perch))
  })
}

// The tiles that have a ring by day.
fn ringed_tiles(tab: BrowserTab) -> List<Tile> {
  wait(1s)
  camera = camera_of(tab)
  grid.all_tiles.filter(tile => shows(tab, ring_on_tile(camera, tile)))
}

fn hint_at(tab: BrowserTab, tile: Tile) -> Text {
  wait(1s)
  point_at_tile(tab, tile)
  text_of(tab, ".hint")
}

test "she joins, comes back and moves, and each viewing of a night says the same" {
  set_time_limit(5m)
  tab = open_still(Season(:meadow), pixel_ratio: 2.0)
  lay(tab, "Reeds", [46, 60, 72, 32, 33])
  press(tab, ["Watch the dusk", "Skip to nightfall"])
  expect (figures(tab)[0], line(tab)) == ("160 starlings", joined)

  tab.click("Next morning")
  expect hint_at(tab, 45)
    == "Reeds 2 steps from dry land, with 60 perches. The ringed starling last slept here."
  expect hint_at(tab, 58) == "Reeds 2 steps from dry land, with 60 perches."
  lay(tab, "Path", [87, 73])
  lay(tab, "Water", [34, 47])
  lay(tab, "Pasture", [35])
  press(tab, ["Watch the dusk", "Skip to nightfall"])
  expect (figures(tab)[0], line(tab)) == ("240 starlings", back)

  tab.click("Next morning")
  wait(1s)
  lay(tab, "Path", [46, 0, 1, 2, 3, 4])
  press(tab, ["Watch the dusk", "Skip to nightfall"])
  expect (figures(tab)[0], line(tab)) == ("60 starlings", moved)
  expect ringed_roosts(tab, spoiled_season()) == [58]
  press(tab, ["Watch again", "Skip to nightfall"])
  expect line(tab) == moved and ringed_roosts(tab, spoiled_season()) == [58]
  tab.reload()
  for shown in [tab, open_still(none, pixel_ratio: 2.0)] {
    expect line(shown) == moved and ringed_roosts(shown, spoiled_season()) == [58]
  }

  tab.click("Next morning")
  expect hint_at(tab, 58).contains(words.last_slept_here)
  expect not hint_at(tab, 45).contains(words.last_slept_here) and ringed_tiles(tab) == [58]
}

test "there's no sign of her before the first flock" {
  set_time_limit(120s)
  first_night = night_after(Season(:dike), winning_moves(:dike).lines()[0])
  tab = open_still(first_night, pixel_ratio: 2.0)
  expect (figures(tab)[0], line(tab)) == ("No starlings", "")
  tab.click("Next morning")
  expect not hint_at(tab, 58).contains(words.last_slept_here) and ringed_tiles(tab) == []
}

test "a night with no starlings says nothing of her, and her tile is still hers" {
  set_time_limit(120s)
  empty_night = night_after(recorded(:oaks, 3), "=32 =71 =0 =1 =2 =3")
  tab = open_still(empty_night, pixel_ratio: 2.0)
  expect (figures(tab)[0], line(tab)) == ("No starlings", "")
  tab.click("Next morning")
  expect hint_at(tab, 61).contains(words.last_slept_here) and ringed_tiles(tab) == [61]
  lay(tab, "Pasture", [32, 71, 0, 1, 2])
  press(tab, ["Watch the dusk", "Skip to nightfall"])
  expect (figures(tab)[0], line(tab)) == ("240 starlings", back)
}

test "her tile says so whatever has been laid on it, and whatever the weather has done" {
  set_time_limit(120s)
  tab = open_still(wintering(:dike, [:gale]), pixel_ratio: 2.0)
  lay(tab, "Path", [72])
  expect hint_at(tab, 58).starts_with(
    "Reeds with no perches in the gale. The ringed starling last slept here. Path here:"
  )
  lay(tab, "Water", [58])
  expect hint_at(tab, 58) == "Open water. The ringed starling last slept here."
  expect ringed_tiles(tab) == [58]
}

test "another winter takes her back to the twelfth night's tile, and a new season forgets her" {
  set_time_limit(5m)
  eighth_night = idled(night_after(wintering(:meadow, []), "~58"), 7)
  tab = open_still(eighth_night, pixel_ratio: 2.0)
  expect line(tab) == back
  press(tab, ["Another winter", "Start"])
  expect hint_at(tab, 58).contains(words.last_slept_here) and ringed_tiles(tab) == [58]
  press(tab, ["Watch the dusk", "Watch", "Skip to nightfall"])
  expect line(tab) == back

  press(tab, ["Start again", "Start"])
  expect not hint_at(tab, 58).contains(words.last_slept_here) and ringed_tiles(tab) == []
}

test "an older save opens without her, and she joins its next flock" {
  set_time_limit(5m)
  tab = open_still(none, pixel_ratio: 2.0)
  put_save(tab, `{"season":` + saved_without_ring(twelfth_night(:meadow)) + `}`)
  tab.reload()
  expect (figures(tab)[0], line(tab)) == ("3,780 starlings", "")
  expect not tab.is_visible(words.damaged_save) and ringed_roosts(tab, twelfth_night(:meadow)) == []
  press(tab, ["Stay for the winter", "Watch the dusk", "Watch", "Skip to nightfall"])
  expect line(tab) == joined
}

test "in any weather, the ring follows her from the pasture to her perch, in the smallest window" {
  set_time_limit(5m)
  season = if each(none, some(Weather.frost), :flood, :gale, :fog) is some(weather) {
    idled(wintering(:meadow, [weather]), 1)
  } else {
    twelfth_night(:meadow)
  }

  tab = open_still(season, 568, 320, pixel_ratio: 2.0)
  (survey, camera) =
    (Survey(season.current.marsh, season.current.weather()), camera_of(tab).looking_up(1.0))
  flight = Flight(survey, ringed_roost: 58)
  her = flight.birds[flight.ringed else panic("she isn't in the flock")]
  tab.click("Watch again")
  wait(500ms)
  for beat in 0..9 {
    spot = Airspace(flight, camera, 0.5 + 3.0 * F64(beat), 0.0).position(her, survey)
    expect shows(tab, ring_round_bird(camera, spot))
    wait(3s)
  }

  expect line(tab) == back and ringed_roosts(tab, season) == [58]
}

test "the title screen has no ring, whatever is saved" {
  set_time_limit(120s)
  tab = open_still(twelfth_night(:meadow), pixel_ratio: 2.0)
  tab.click("Another field")
  wait(1s)

  // Its cloud stands still, just as it has merged.
  (survey, camera) = (Survey(restored_marsh), camera_of(tab).looking_up(1.0))
  flight = Flight(survey, ringed_roost: 58)
  her = flight.birds[flight.ringed else panic("she isn't in the flock")]
  spot = Airspace(flight, camera, merge_ends, 0.0).position(her, survey)
  expect not shows(tab, ring_round_bird(camera, spot)) and not shows(tab, ring_on_tile(camera, 58))
}
