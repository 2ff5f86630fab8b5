// One starling of the flock has a ring. This decides which roost she sleeps in.
import json { Json }
import ./grid { Tile, steps }
import ./roosting { open_roosts, will_take }
import ./survey { Survey }

pub type Arrival = joined | back | moved
pub Arrival is Json

// The tile where she last slept, and how she came to it at the latest dusk, unless she stayed away.
pub data Ringed { tile: Tile, arrival: Arrival? }
pub Ringed is Json

// Where a dusk leaves her. She's none until her first flock.
pub fn after_dusk(earlier: Ringed?, survey: Survey) -> Ringed? {
  // She comes with every flock. When there's none she stays away, and remembers her tile.
  claim (result?.arrival is not none) == (survey.birds() > 0)
  claim if survey.birds() == 0 { result?.tile == earlier?.tile }

  claim if survey.birds() > 0 and result is some(now) {
    will_take(survey, now.tile) and every other: Tile {
      if will_take(survey, other) { not is_better(survey, earlier?.tile, other, now.tile) }
    }
  }

  // She's never turned out of a roost that will take her.
  claim if earlier is some(last) and will_take(survey, last.tile) { result?.tile == last.tile }

  // What's said of her is true.
  claim if result is some(now) and now.arrival is some(how) {
    (how == :joined) == (earlier is none) and (how == :back) == (earlier?.tile == now.tile)
  }

  last_tile = earlier?.tile
  tile = choose_roost(survey, last_tile) else return Ringed { tile: try last_tile, arrival: none }
  arrival: Arrival = if last_tile is none {
    :joined
  } else if last_tile == tile {
    :back
  } else {
    :moved
  }

  Ringed { tile, arrival }
}

// The nearer to where she last slept is better, then the deeper, and then the lower tile.
spec fn is_better(survey: Survey, last_tile: Tile?, one: Tile, other: Tile) -> Bool {
  if last_tile is some(last) and steps(last, one) != steps(last, other) {
    steps(last, one) < steps(last, other)
  } else if survey.depths[one] != survey.depths[other] {
    survey.depths[one] > survey.depths[other]
  } else {
    one < other
  }
}

// On her first night, no roost in the marsh is deeper than hers.
pub proof fn she_joins_on_the_deepest_roost(survey: Survey, other: Tile) {
  claim if after_dusk(none, survey) is some(her) and survey.perches[other] > 0 {
    survey.depths[other] <= survey.depths[her.tile]
  }
}

// Her own tile is no steps away, so she goes back to it whenever it will take her.
fn choose_roost(survey: Survey, last_tile: Tile?) -> Tile? {
  open_roosts(survey).min_by(tile => (steps(last_tile else tile, tile), -survey.depths[tile], tile))
}
