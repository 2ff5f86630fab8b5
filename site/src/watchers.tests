// Who is drawn on the paths, as it's read back from the canvas.
import test_tabs { BrowserTab, TestColor, wait }
import ./player { camera_of, canvas, color_near, lay, open_still, open_with, press }
import ./rules/grid { Tile }
import ./rules/samples { night_after, played, recorded }
import ./rules/season { Season }
import ./rules/sites { Site }
import ./rules/survey { Survey }
import ./rules/visitors { lookouts }
import ./scene/light { Color }
import ./scene/space { Point, center_of }

with test_tabs

// How far the view has tilted up, and the shade that lies over the land.
table Hour | gaze: F64 | shade: Int | opacity: F64 {
  morning  | 0.0       | 0x2b1230   | 0.0
  sunset   | 1.0       | 0x2b1230   | 0.365
  night    | 1.0       | 0x101446   | 0.58
}

// The tiles that have this color at this spot, which is measured in tiles from their middle.
fn tiles_showing(tab: BrowserTab, hour: Hour, color: Color, spot: Point) -> List<Tile> {
  camera = camera_of(tab).looking_up(hour.gaze)
  wanted = color.toward(Color(hour.shade), hour.opacity)
  grid.all_tiles.filter(tile => {
    scale = camera.scale_at(center_of(tile))
    pixel = camera.project(center_of(tile)).moved(spot.x * scale, spot.y * scale)
    found = tab.color_at(canvas(), pixel.x, pixel.y)
    errors = [F64(found.r) - wanted.red, F64(found.g) - wanted.green, F64(found.b) - wanted.blue]
    errors.all(error => error.abs() <= 3.0)
  })
}

fn faces(tab: BrowserTab, hour: Hour) -> List<Tile> {
  tiles_showing(tab, hour, Color(0xd9a680), Point(0.0, -0.325))
}

fn flags(tab: BrowserTab, hour: Hour) -> List<Tile> {
  tiles_showing(tab, hour, Color(0xff6a14), Point(0.2, -0.57))
}

test "each lookout has a watcher, though the flock is too small to bring a volunteer" {
  set_time_limit(120s)
  tab = open_still(Season(:meadow), pixel_ratio: 2.0)
  lay(tab, "Path", [87, 73, 72, 60, 61])
  tab.click("Watch the dusk")
  wait(1s)
  expect faces(tab, :sunset) == [60, 72] and flags(tab, :sunset) == []
}

test "one of six watchers looks like a volunteer, and nobody is on a path that isn't joined" {
  set_time_limit(120s)
  third_morning = played(:meadow, ["r46 r60 r72 r32 r33", "=87 =73 ~34 ~47 g35"])
  tab = open_still(third_morning, pixel_ratio: 2.0)
  lay(tab, "Path", [61, 86, 85, 84, 48, 31])
  tab.click("Watch the dusk")
  wait(1s)
  expect tab.is_visible("0 of 240 have landed")
  expect faces(tab, :sunset) == [48, 61, 73, 84, 85, 86] and flags(tab, :sunset).size == 1

  press(tab, ["Skip to nightfall", "Next morning"])
  expect tab.is_visible("Day 4 of 12") and tab.is_visible("6 tiles until dusk")
}

// Each is five days of paths that wander round a marsh's reeds.
const meadow_paths = """
  =99 =74 =89 =76 =62 =87 =90 =98
  =48 =103 =101 =102 =111 =115 =116
  =77 =64 =51 =38 =36 =22 =97
  =10 =50 =37 =23 =9 =110 =24
  =96 =109 =84 =25 =95 =12 =8
  """

const dike_paths = """
  =84 =85 =82 =109 =81 =68 =111
  =69 =93 =55 =41 =67
  =66 =54 =80 =42 =107
  =79 =106 =91 =92 =65
  =105 =57 =104 =29 =112
  """

const early_oaks_paths = """
  =84 =70 =83 =69 =96
  =109 =95 =82 =108 =68
  =107 =56 =94 =111 =81
  =57 =85 =106 =42 =44
  =31 =30 =43 =67 =29
  """

const late_oaks_paths = """
  =84 =112 =113 =114 =96 =83 =95
  =111 =101 =94 =93 =99 =92 =108
  =115 =109 =82 =102 =116 =107 =90
  =76 =63 =64 =81 =49 =62 =106
  =69 =105 =36 =48 =23 =68
  """

test "wherever paths lead, just the lookouts show a watcher, and just the volunteers a flag" {
  set_time_limit(5m)

  // At Miller's Dike two lookouts are behind an oak, and the first Six Oaks has none at all.
  (site, days, paths, volunteers) = each(
    (Site.meadow, 5, meadow_paths, 2),
    (Site.dike, 4, dike_paths, 0),
    (Site.oaks, 2, early_oaks_paths, 0),
    (Site.oaks, 6, late_oaks_paths, 1),
  )
  var season = recorded(site, days)
  for day in paths.lines() { season = night_after(season, day) }
  wanted = lookouts(Survey(season.current.marsh)).sorted()
  expect season.current.tiles_today() == 5 + volunteers

  tab = open_still(season)
  for hour in [Hour.night, Hour.morning] {
    if hour == :morning { tab.click("Next morning") }
    for (width, height) in [(960, 600), (600, 900)] {
      tab.resize(width, height, pixel_ratio: 2.0)
      wait(1s)
      flagged = flags(tab, hour)
      expect faces(tab, hour) == wanted
      expect flagged.size == volunteers and flagged.all(tile => wanted.has(tile))
    }
  }
}

test "a volunteer stands at the lookout, until the path is cut" {
  orange_coat = TestColor { r: 255, g: 106, b: 20, a: 255 }
  tab = open_with(played(:meadow, ["r46 r60 r72 r32 r33", "=87 =73 ~34 ~47 g35"]))
  wait(1s)
  expect color_near(tab, 73, 0.0, 0.2) == orange_coat
  lay(tab, "Water", [100])
  wait(1s)
  ground = color_near(tab, 73, 0.0, 0.2)
  expect ground != orange_coat and ground.r > ground.b
}
