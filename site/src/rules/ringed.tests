import ./samples { idled, night_after, patchy_marsh, recorded, round_bed, thinly_filled_marsh }
import ./samples { twelfth_night, winning_moves, wintering }
import ./season { Season }
import ./weather { Weather }

fn sleeping(tile: Tile, arrival: Arrival?) -> Ringed? { Ringed { tile, arrival } }

// The round bed has 120 perches on 29, and its first pasture feeds 80.
fn bed_with(pastures: [Tile]) -> Survey {
  var marsh = round_bed()
  for tile in pastures { marsh.ground[tile] = :pasture }
  Survey(marsh)
}

test "she joins on the deepest roost, and goes back to a shallower one that has birds" {
  expect after_dusk(none, bed_with([26, 32])) == sleeping(29, :joined)
  expect after_dusk(sleeping(42, :moved), bed_with([26, 32])) == sleeping(42, :back)
}

test "she leaves a roost that still has perches, if the whole flock sleeps deeper" {
  expect after_dusk(sleeping(42, :back), bed_with([26])) == sleeping(29, :moved)
}

test "of two roosts that are as near and as deep, she takes the lower tile" {
  expect after_dusk(sleeping(54, :back), bed_with([26, 32])) == sleeping(41, :moved)
  expect after_dusk(sleeping(55, :back), bed_with([26, 32])) == sleeping(41, :moved)
}

test "with no starlings she stays away, and remembers her tile" {
  expect after_dusk(none, bed_with([])) is none
  expect after_dusk(sleeping(42, :back), bed_with([])) == sleeping(42, none)
}

test "she goes back even when there are too few birds for every roost of her depth" {
  survey = Survey(thinly_filled_marsh())
  expect survey.birds() == 160 and survey.perches[101] == 60
  expect not roosting.settle(survey).any(perch => perch.tile == 101)
  expect after_dusk(sleeping(101, :back), survey) == sleeping(101, :back)

  perches = roosting.settle(survey, 101)
  expect Set.of(perches).size == 160 and perches.count(perch => perch.tile == 101) == 1
  expect perches.count(perch => survey.depths[perch.tile] == 3) == 120
}

// This counts perches, and walks outward a step at a time.
fn slow_choice(survey: Survey, last_tile: Tile?) -> Tile? {
  takers = grid.all_tiles.filter(tile => {
    deeper = grid.all_tiles.filter(other => survey.depths[other] > survey.depths[tile])
    survey.perches[tile] > 0 and deeper.sum(other => Int(survey.perches[other])) < survey.birds()
  })

  for distance in 0..20 {
    for depth in reverse 0..=5 {
      for tile in takers {
        is_that_far = if last_tile is some(last) { steps(last, tile) == distance } else { true }
        if is_that_far and survey.depths[tile] == depth { return tile }
      }
    }
  }

  none
}

test "in any weather, and from any tile, she chooses as a slow model does" {
  weather: Weather? = [none, some(Weather.frost), :flood, :gale, :fog][each(0..5)]
  seed = each(0..20)
  survey = Survey(patchy_marsh(seed), weather)
  expect choose_roost(survey, none) == slow_choice(survey, none)
  for tile in seed % 5..grid.tile_count by 5 {
    expect choose_roost(survey, tile) == slow_choice(survey, tile)
  }
}

// The size of the latest flock, and where she is in it.
fn tonight(season: Season) -> (Int, Ringed?) {
  (season.all_evenings().last()?.birds() else 0, season.current.ringed_tonight())
}

test "at Long Meadow she joins on 58, and is back there on the other eleven nights" {
  days = winning_moves(:meadow).lines()
  var season = night_after(Season(:meadow), days[0])
  expect tonight(season) == (60, sleeping(58, :joined))
  for day in days[1..] {
    season = night_after(season, day)
    expect season.current.ringed_tonight() == sleeping(58, :back)
  }

  expect tonight(season).0 == 3780
}

test "at Miller's Dike she waits for the first flock, and takes 58 and not 70, which is as deep" {
  days = winning_moves(:dike).lines()
  var season = night_after(Season(:dike), days[0])
  expect tonight(season) == (0, none) and season.current.ringed is none
  season = night_after(season, days[1])
  expect tonight(season) == (120, sleeping(58, :joined))
  expect season.current.marsh.depth(70) == season.current.marsh.depth(58)
}

test "she moves when a path spoils her roost" {
  var season = night_after(Season(:meadow), "r46 r60 r72 r32 r33")
  expect tonight(season) == (160, sleeping(45, :joined))
  season = night_after(season, "=87 =73 ~34 ~47 g35")
  expect tonight(season) == (240, sleeping(45, :back))
  expect tonight(night_after(season, "=46 =0 =1 =2 =3 =4")) == (60, sleeping(58, :moved))
}

test "at Six Oaks she comes back to 61 after a night away" {
  var season = recorded(:oaks, 3)
  expect season.current.ringed?.tile == 61 and season.current.ringed_tonight() is none
  season = night_after(season, "=32 =71 =0 =1 =2 =3")
  expect tonight(season) == (0, none) and season.current.ringed?.tile == 61
  expect tonight(night_after(season, "g32 g71 g0 g1 g2")) == (240, sleeping(61, :back))
}

test "of two roosts that are as near, she moves to the deeper" {
  season = wintering(:oaks, [:fog])
  expect season.current.ringed?.tile == 61
  expect tonight(night_after(season, "~61")) == (2340, sleeping(48, :moved))
}

test "in a gale she moves to the nearest roost, and not to a deeper one that's farther" {
  season = wintering(:dike, [:gale])
  expect season.current.ringed?.tile == 58
  expect tonight(night_after(season, "=72")) == (480, sleeping(44, :moved))
}

test "she keeps a new roost all winter, and another winter takes her back to the twelfth night's" {
  var season = night_after(wintering(:meadow, [Weather.all[each(0..4)]]), "~58")
  expect season.current.ringed_tonight() == sleeping(44, :moved)
  for _ in 0..7 {
    season = idled(season, 1)
    expect season.current.ringed_tonight() == sleeping(44, :back)
  }

  expect season.begin_winter(1) and season.current.ringed?.tile == 58
  expect idled(season, 1).current.ringed_tonight() == sleeping(58, :back)
}

test "in an older save she joins at the next dusk, and afresh in each winter" {
  (weather, tile) =
    each((Weather.frost, 33), (Weather.flood, 43), (Weather.gale, 43), (Weather.fog, 43))
  var season = idled(samples.without_ring(wintering(:meadow, [weather])), 1)
  expect season.current.ringed_tonight() == sleeping(tile, :joined)

  season = idled(season, 7)
  expect season.begin_winter(1) and season.current.ringed is none
}
