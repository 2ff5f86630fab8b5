import ./samples { played, spoiled_season }

fn records_of(progress: Progress) -> List<Int> { Site.all.map(site => progress.record(site)) }

test "a record rises with a better flock on its own site, and outlasts a worse one" {
  one_evening = played(:meadow, ["r46 r60 r72 r32 r33"])
  var progress = Progress()
  expect records_of(progress) == [0, 0, 0]
  for (season, records) in [
    (one_evening, [160, 0, 0]),
    (spoiled_season(), [240, 0, 0]),
    (played(:dike, ["r71 r70 r59 g60 =0"]), [240, 60, 0]),
    (Season(:dike), [240, 60, 0]),
    (one_evening, [240, 60, 0]),
  ] {
    progress.keep(season)
    expect records_of(progress) == records and progress.season == season
  }
}

test "a sound save is read back whole" (records: Map<Site, Size>) {
  season: Season? = each(none, some(spoiled_season()))
  progress = Progress { season, records }
  expect salvage(json.encode(progress)) == progress
}

test "a save that was cut short isn't read" {
  expect salvage(`{"records":[["meadow",24`) == Progress()
}

test "a season that's saved at a night it can't have reached is set aside" {
  var progress = Progress()
  progress.keep(Season(:meadow))
  sound = json.encode(progress)
  expect salvage(sound.replace(`"awaits_morning":false`, `"awaits_morning":true`)).season is none
}
