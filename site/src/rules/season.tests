import ./samples { spoiled_season, twelfth_night }
import ./stretch { Refusal }

test "dusk comes after five tiles, and only once" {
  var season = Season(:meadow)
  for tile in [46, 60, 72, 84] { season.lay(:water, tile) }
  expect not season.end_day()

  season.lay(:pasture, 73)
  expect season.lay(:reeds, 0) fails Refusal.out_of_tiles
  expect season.end_day()
  expect not season.end_day()
  expect season.current.evenings == [Evening { food: 320, perches: 120, volunteers: 0 }]
  expect season.current.tiles_left() == 5
}

test "a night lasts until its morning is asked for, and no tile is laid in it" {
  var season = Season(:meadow)
  for tile in [87, 73, 72, 60, 61] { season.lay(:path, tile) }
  expect not season.begin_day()
  expect season.end_day() and season.current.is_night and season.current.day() == 1
  expect season.lay(:reeds, 0) fails Refusal.night

  expect season.begin_day() and not season.current.is_night
  expect not season.begin_day() and season.current.day() == 2
}

test "a tile that's refused isn't spent" {
  var season = Season(:meadow)
  expect season.lay(:reeds, 11) fails Refusal.fixed
  expect season.lay(:water, 114) fails Refusal.fixed
  expect season.lay(:reeds, 58) fails Refusal.already_there
  expect season == Season(:meadow)
}

test "the best flock is the largest, and needn't be the first or the last" {
  season = spoiled_season()
  expect season.current.evenings.map(evening => evening.birds()) == [160, 240, 60]
  expect season.current.best_flock() == 240
  expect Season(:meadow).current.best_flock() == 0
}

test "three stars can be won on every site, and then the season is over" {
  site = each(Site.meadow, Site.dike, Site.oaks)
  var season = twelfth_night(site)
  expect site.awards(:star, season.score(:twelve_days)) == 3
  expect season.lay(:path, 0) fails Refusal.season_over
  expect not season.end_day()
  expect not season.begin_day() and season.current.is_night and season.current.day() == 12
}
