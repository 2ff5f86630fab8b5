import ./samples { idled, twelfth_morning, twelfth_night, wintering }
import ./stretch { Refusal }

test "each of the 864 fair orders can be drawn, but never twice running" {
  var drawn = Set<List<Weather>>()
  for seed in 0..12_000 {
    order = draw_order(seed, [])
    expect draw_order(seed, order) != order
    drawn.add(order)
  }

  expect drawn.size == 864
}

test "a winter begins only on the twelfth night, or another's eighth" {
  var autumn = twelfth_morning(:meadow)
  expect not autumn.begin_winter(1)
  var midwinter = idled(wintering(:meadow, []), each(0, 1, 7))
  expect not midwinter.begin_winter(1)
}

test "a winter's day has two tiles and one for each volunteer, and those left unlaid are lost" {
  var season = wintering(:meadow, [:gale, :flood, :fog])
  expect season.current.day() == 1 and season.current.tiles_left() == 5
  expect season.end_day() and not season.end_day()
  expect season.lay(:reeds, 87) fails Refusal.night
  expect season.begin_day() and season.current.tiles_left() == 2

  season.lay(:reeds, 87)
  expect season.end_day() and season.begin_day() and season.current.tiles_left() == 4
  for tile in [0, 1, 12, 25] { season.lay(:path, tile) }
  expect season.lay(:path, 104) fails Refusal.out_of_tiles
}

test "a move is refused or allowed by the tile under the ice or the flood" {
  var frozen = wintering(:meadow, [:frost])
  expect frozen.lay(:water, 48) fails Refusal.already_there
  var flooded = wintering(:meadow, [:flood])
  expect flooded.lay(:pasture, 49) fails Refusal.already_there
  expect flooded.lay(:water, 49) succeeds
}

test "the outlook shows three days at most, by day and by night, and they come true" {
  order: List<Weather> = [:frost, :fog, :flood, :fog, :gale, :flood, :gale, :frost]
  var season = wintering(:meadow, order)
  for day, shown in [3, 3, 3, 3, 3, 3, 2, 1] {
    expect season.current.outlook() == order[day..day + shown]
    expect season.end_day() and season.current.outlook() == order[day..day + shown]
    expect season.begin_day() == (day < 7) and season.current.marsh == season.twelve_days().marsh
  }

  expect season.current.evenings.map(it => it.birds())
    == [1600, 3200, 2080, 3200, 2640, 2080, 2640, 1600]
  expect season.lay(:reeds, 0) fails Refusal.season_over
}

test "with no tile laid, Long Meadow's total is the same in any order of weather" {
  var season = twelfth_night(:meadow)
  expect season.begin_winter(each(0..6))
  expect idled(season, 8).current.total() == 19_040
}

test "Miller's Dike has flocks of its own in each weather" {
  winter = idled(wintering(:dike, [:frost, :flood, :gale, :fog]), 8).current
  expect winter.evenings[..4].map(it => it.birds()) == [1200, 2160, 1120, 2720]
  expect winter.total() == 14_400
}

test "another winter begins from the twelfth night, with its weather in a different order" {
  var season = twelfth_night(:meadow)
  expect season.begin_winter(7)
  season.lay(:reeds, 48)
  season = idled(season, 8)
  first = copy season.current

  expect season.begin_winter(7) and season.current.order != first.order
  expect season.current.day() == 1
    and season.current.tiles_left() == 5
    and season.current.total() == 0
  expect first.marsh.ground[48] == :reeds and season.current.marsh.ground[48] == :water
}
