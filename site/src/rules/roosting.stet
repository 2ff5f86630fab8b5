// Decides where each of the evening's birds sleeps.
import ./grid { Tile, tile_count }
import ./marsh { Marsh }
import ./survey { Survey, is_safe }
import ./weather { Weather, weathered }

// A tile's seats are numbered from 0.
pub data Perch { tile: Tile, seat: Int }

pub spec fn exists(survey: Survey, perch: Perch) -> Bool {
  0 <= perch.seat < survey.perches[perch.tile]
}

// Gives a perch for each bird in the flock. If the ringed starling's tile is an open roost, its
// first seat is one of them.
pub fn settle(survey: Survey, ringed: Tile? = none) -> List<Perch> {
  claim result.size == survey.birds()

  // Each bird's perch exists, and is its own.
  claim every perch in result { exists(survey, perch) }
  claim every later in 0..result.size {
    every earlier in 0..later { result[earlier] != result[later] }
  }

  // No perch is left empty that's farther from dry land than one that's taken.
  claim every taken in result {
    every perch: Perch {
      is_deeper = survey.depths[perch.tile] > survey.depths[taken.tile]
      if is_deeper and exists(survey, perch) { result.has(perch) }
    }
  }

  var perches = deepest_perches(survey)

  // There may be too few birds left for all the shallowest roosts. Then she's the last of them.
  if ringed is some(tile) and open_roosts(survey).has(tile) {
    hers = Perch { tile, seat: 0 }
    if not perches.has(hers) { perches[perches.size - 1] = hers }
  }

  perches
}

fn deepest_perches(survey: Survey) -> List<Perch> {
  // Going by the seat next spreads the birds over all the roosts that are equally deep.
  var perches = all_perches(survey)
  perches.sort_by(perch => (-survey.depths[perch.tile], perch.seat))
  perches.truncate(survey.birds())
  perches
}

// It has perches, and the flock doesn't all sleep deeper.
pub spec fn will_take(survey: Survey, tile: Tile) -> Bool {
  survey.perches[tile] > 0
    and any perch in settle(survey) { survey.depths[perch.tile] <= survey.depths[tile] }
}

// The roosts that any one bird could choose, and leave no deeper perch empty.
pub fn open_roosts(survey: Survey) -> List<Tile> {
  claim every tile: Tile { result.has(tile) == will_take(survey, tile) }
  claim result.is_empty() == (survey.birds() == 0)

  perches = deepest_perches(survey)
  prove perches == settle(survey)
  shallowest = perches.last() else return []
  prove every perch in perches { survey.depths[perch.tile] >= survey.depths[shallowest.tile] }
  grid.all_tiles.filter(tile => {
    survey.perches[tile] > 0 and survey.depths[tile] >= survey.depths[shallowest.tile]
  })
}

// A roost that will take her has a perch for her, however thinly the flock is spread.
pub proof fn she_gets_her_perch(survey: Survey, tile: Tile) {
  claim if will_take(survey, tile) { settle(survey, tile).has(Perch { tile, seat: 0 }) }
}

// However a marsh is laid out, and in any weather, no bird is put on water or grass, or where a
// stoat could get it, even over the ice.
pub proof fn every_bird_sleeps_safely(marsh: Marsh, weather: Weather?, ringed: Tile?) {
  claim every perch in settle(Survey(marsh, weather), ringed) {
    marsh.ground[perch.tile] == :reeds and is_safe(weathered(marsh, weather), perch.tile)
  }
}

fn all_perches(survey: Survey) -> List<Perch> {
  claim result.size == survey.total_perches()
  claim every perch: Perch { result.has(perch) == exists(survey, perch) }

  claim every later in 0..result.size {
    every earlier in 0..later { result[earlier] != result[later] }
  }

  var perches = List<Perch>()
  for tile in 0..tile_count {
    for seat in 0..survey.perches[tile] {
      invariant every perch: Perch {
        is_listed = perch.tile < tile or (perch.tile == tile and perch.seat < seat)
        perches.has(perch) == (is_listed and exists(survey, perch))
      }

      perches.push(Perch { tile, seat })
    }
  }

  perches
}
