import test_tabs { BrowserTab, wait }
import ./player { camera_of, canvas, clear_of_ring, figures, open_still }
import ./rules/roosting { settle }
import ./rules/samples { idled, twelfth_night, wintering }
import ./rules/survey { Survey }
import ./rules/weather { Weather }
import ./scene/flight { Flight }
import ./scene/murmuration { Airspace }
import ./scene/reedbed { perch_point }
import ./scene/space { Point }

with test_tabs

// How many of these spots have the birds' color. It's rounded off a little wherever one bird's soft
// edge is drawn over another.
fn birds_at(tab: BrowserTab, spots: [Point]) -> Int {
  spots.count(spot => {
    color = tab.color_at(canvas(), spot.x, spot.y)
    [color.r - 20, color.g - 16, color.b - 31].all(error => error.abs() <= 8)
  })
}

// The spots are in the order of the flight's birds. In all these flocks she sleeps on 58.
fn expect_all_drawn(tab: BrowserTab, survey: Survey, spots: [Point], flock: Int) {
  her = Flight(survey, ringed_roost: 58).ringed else panic("she isn't in the flock")
  clear = clear_of_ring(tab, spots[her], spots)
  expect spots.size == flock and birds_at(tab, clear) == clear.size
}

test "every bird of a great flock is drawn as it climbs, swirls and drops" {
  set_time_limit(5m)
  (season, seconds) = (twelfth_night(:meadow), each(2, 10, 22))
  tab = open_still(season, 1920, 1200, pixel_ratio: 2.0)
  tab.click("Watch again")
  wait(1s * seconds)

  survey = Survey(season.current.marsh)
  flight = Flight(survey)
  air = Airspace(flight, camera_of(tab).looking_up(1.0), F64(seconds), 0.0)
  expect_all_drawn(tab, survey, flight.birds.map(bird => air.position(bird, survey)), 3780)
}

test "every bird of a great flock is drawn on its perch at night, and none while it's flying" {
  set_time_limit(5m)
  season = twelfth_night(:meadow)
  tab = open_still(season, 1920, 1200, pixel_ratio: 2.0)
  (survey, camera) = (Survey(season.current.marsh), camera_of(tab).looking_up(1.0))
  perches = settle(survey).map(perch => perch_point(camera, survey, perch, 0.0))
  expect figures(tab)[0] == "3,780 starlings"
  expect_all_drawn(tab, survey, perches, 3780)

  tab.click("Watch again")
  wait(4s)
  expect birds_at(tab, perches) == 0
}

test "no weather hides a bird, on its perch or in the air" {
  set_time_limit(10m)
  (weather, flock) =
    each((Weather.frost, 1600), (Weather.flood, 2080), (Weather.gale, 2640), (Weather.fog, 3200))
  season = idled(wintering(:meadow, [weather]), 1)
  tab = open_still(season, 1920, 1200, pixel_ratio: 2.0)
  (survey, camera) = (Survey(season.current.marsh, weather), camera_of(tab).looking_up(1.0))
  perches = settle(survey).map(perch => perch_point(camera, survey, perch, 0.0))
  expect_all_drawn(tab, survey, perches, flock)

  tab.click("Watch again")
  wait(2s)
  flight = Flight(survey)
  air = Airspace(flight, camera, 2.0, 0.0)
  expect_all_drawn(tab, survey, flight.birds.map(bird => air.position(bird, survey)), flock)
}
