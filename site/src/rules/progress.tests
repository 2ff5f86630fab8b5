import ./samples { idled, played, spoiled_season, twelfth_night, wintering }

fn records_of(progress: Progress) -> List<Int> {
  Site.all.map(site => progress.best(site, :twelve_days))
}

test "a record rises with a better flock on its own site, and outlasts a worse one" {
  one_evening = played(:meadow, ["r46 r60 r72 r32 r33"])
  var progress = Progress()
  expect records_of(progress) == [0, 0, 0]
  for (season, records) in [
    (one_evening, [160, 0, 0]),
    (spoiled_season(), [240, 0, 0]),
    (played(:dike, ["r71 r70 r59 g60 =0"]), [240, 60, 0]),
    (Season(:dike), [240, 60, 0]),
    (one_evening, [240, 60, 0]),
  ] {
    progress.keep(season)
    expect records_of(progress) == records and progress.season == season
  }
}

test "a sound save is read back whole" (records: Map<Site, Best>, winter_records: Map<Site, Best>) {
  season: Season? = each(none, some(spoiled_season()))
  progress = Progress { season, records, winter_records }
  expect salvage(json.encode(progress)) == progress
}

test "a save that was cut short isn't read" {
  expect salvage(`{"records":[["meadow",24`) == Progress()
}

test "a season that's saved at a night it can't have reached is set aside" {
  var progress = Progress()
  progress.keep(Season(:meadow))
  sound = json.encode(progress)
  expect salvage(sound.replace(`"awaits_morning":false`, `"awaits_morning":true`)).season is none
}

test "a season is set aside if its day has too many tiles, or its days or winter can't have come" {
  (night, morning) = (`"awaits_morning":true`, `"awaits_morning":false`)
  (fourth_morning, twelfth) = (json.encode(spoiled_season()), json.encode(twelfth_night(:meadow)))
  first_evening = `{"food":160,"perches":60,"volunteers":0},`
  winter = json.encode(wintering(:meadow, []))
  for (season, is_sound) in [
    (fourth_morning.replace(`"laid_today":0`, `"laid_today":5`), true),
    (fourth_morning.replace(`"laid_today":0`, `"laid_today":6`), false),
    (fourth_morning.replace(morning, night), true),
    (fourth_morning.replace(morning, night).replace(`"laid_today":0`, `"laid_today":1`), false),
    (twelfth.replace(`"laid_today":0`, `"laid_today":8`), true),
    (twelfth.replace(`"laid_today":0`, `"laid_today":9`), false),
    (twelfth.replace(morning, night), false),
    (twelfth.replace(first_evening, first_evening.repeat(2)), false),
    (winter, true),
    (winter.replace(first_evening, ""), false),
  ] {
    expect (json.try_decode<Season>(season) is not none) == is_sound
  }
}

test "a winter flock counts toward the winter's record, and never the season's" {
  var season = wintering(:oaks, [:fog]), progress = Progress()
  for tile in [85, 98] { season.lay(:reeds, tile) }
  progress.keep(idled(season, 1))
  expect progress.best(:oaks, :winter) == 2520 and progress.best(:oaks, :twelve_days) == 2460

  for later in [season, Season(:oaks), idled(wintering(:dike, []), 8)] { progress.keep(later) }
  expect Site.all.map(site => progress.best(site, :winter)) == [0, 14_400, 2520]
}

fn after_first_frost() -> Progress {
  var progress = Progress()
  progress.keep(idled(wintering(:meadow, [:frost, :fog, :frost]), 1))
  progress
}

fn winter_text(season: Season?) -> Text { json.parse(json.encode(season)).at("winter").json() }

test "however a winter is damaged, the twelfth night and the records are kept" {
  progress = after_first_frost()
  winter = winter_text(progress.season)
  for damaged in [
    "-1",
    `{}`,
    winter.replace("oak", "ice"),
    winter.replace("gale", "hail"),
    winter.replace(`"tile":58`, `"tile":117`),
    winter.replace("gale", "fog"),
    winter.replace(`["frost",`, "["),
    winter.replace(`["frost","fog","frost"`, `["frost","frost","fog"`),
    winter.replace(`"laid_today":0`, `"laid_today":1`),
    winter.replace(`"laid_today":0`, `"laid_today":3`).replace("true", "false"),
    winter.replace(`{"food":1600,"perches":1680,"volunteers":0}`, ""),
    winter_text(idled(wintering(:meadow, []), 8)).replace("true", "false"),
  ] {
    save = json.encode(progress).replace(winter, damaged)
    expect salvage(save) == Progress { ..progress, season: twelfth_night(:meadow) }
  }
}

test "a damaged winter record doesn't take the winter with it" {
  progress = after_first_frost()
  save = json.encode(progress).replace(`["meadow",1600]`, `["meadow",1600],["dike",-1]`)
  expect json.try_decode<Progress>(save) is none and salvage(save) == progress
}

test "records that are missing or too low are made good too, and saved with the next season" {
  season = json.encode(idled(wintering(:meadow, [:fog, :flood, :gale]), 3))
  records = each("", `,"records":[["meadow",60]],"winter_records":[["meadow",60]]`)
  var progress = json.decode<Progress>(`{"season":` + season + records + "}")
  expect records_of(progress) == [3780, 0, 0] and progress.best(:meadow, :winter) == 7920
  progress.keep(Season(:oaks))
  expect json.encode(progress)
    .ends_with(`"records":[["meadow",3780],["oaks",0]],"winter_records":[["meadow",7920]]}`)
}

test "a winter that's saved with the largest flocks can still be left for a new season" {
  fog = `"food":3200,"perches":3780`
  largest = `"food":72057594037927936,"perches":72057594037927936`
  season = json.encode(idled(wintering(:meadow, []), 8)).replace(fog, largest)
  var progress = json.decode<Progress>(`{"season":` + season + "}")
  progress.keep(Season(:oaks))
  expect progress.best(:meadow, :winter) == (2 << 56) + 2 * (1600 + 2080 + 2640)
}
