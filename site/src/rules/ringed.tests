import ./marsh { Marsh }
import ./samples { patchy_marsh, round_bed, thinly_filled_marsh }
import ./weather { Weather }

fn sleeping(tile: Tile, arrival: Arrival?) -> Ringed? { Ringed { tile, arrival } }

// The round bed has 120 perches on 29, and its first pasture feeds 80.
fn bed_with(pastures: [Tile]) -> Survey {
  var marsh = round_bed()
  for tile in pastures { marsh.ground[tile] = :pasture }
  Survey(marsh)
}

test "she joins on the deepest roost, and goes back to a shallower one that has birds" {
  expect after_dusk(none, bed_with([26, 32])) == sleeping(29, :joined)
  expect after_dusk(sleeping(42, :moved), bed_with([26, 32])) == sleeping(42, :back)
}

test "she leaves a roost that still has perches, if the whole flock sleeps deeper" {
  expect after_dusk(sleeping(42, :back), bed_with([26])) == sleeping(29, :moved)
}

test "of two roosts that are as near and as deep, she takes the lower tile" {
  expect after_dusk(sleeping(54, :back), bed_with([26, 32])) == sleeping(41, :moved)
  expect after_dusk(sleeping(55, :back), bed_with([26, 32])) == sleeping(41, :moved)
}

test "with no starlings she stays away, and remembers her tile" {
  expect after_dusk(none, bed_with([])) is none
  expect after_dusk(sleeping(42, :back), bed_with([])) == sleeping(42, none)
}

test "she goes back even when there are too few birds for every roost of her depth" {
  survey = Survey(thinly_filled_marsh())
  expect survey.birds() == 160 and survey.perches[101] == 60
  expect not roosting.settle(survey).any(perch => perch.tile == 101)
  expect after_dusk(sleeping(101, :back), survey) == sleeping(101, :back)
}

// This counts perches, and walks outward a step at a time.
fn slow_choice(survey: Survey, last_tile: Tile?) -> Tile? {
  takers = grid.all_tiles.filter(tile => {
    deeper = grid.all_tiles.filter(other => survey.depths[other] > survey.depths[tile])
    survey.perches[tile] > 0 and deeper.sum(other => Int(survey.perches[other])) < survey.birds()
  })

  for distance in 0..20 {
    for depth in reverse 0..=5 {
      for tile in takers {
        is_that_far = if last_tile is some(last) { steps(last, tile) == distance } else { true }
        if is_that_far and survey.depths[tile] == depth { return tile }
      }
    }
  }

  none
}

test "in any weather, and from any tile, she chooses as a slow model does" {
  weather: Weather? = [none, some(Weather.frost), :flood, :gale, :fog][each(0..5)]
  seed = each(0..20)
  survey = Survey(patchy_marsh(seed), weather)
  expect choose_roost(survey, none) == slow_choice(survey, none)
  for tile in seed % 5..grid.tile_count by 5 {
    expect choose_roost(survey, tile) == slow_choice(survey, tile)
  }
}
