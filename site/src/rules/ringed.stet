// One starling of the flock has a ring. This decides which roost she sleeps in.
import json { Json }
import ./grid { Tile, steps }
import ./roosting { open_roosts }
import ./survey { Survey }

pub type Arrival = joined | back | moved
pub Arrival is Json

// The tile where she last slept, and how she came to it at the latest dusk, unless she stayed away.
pub data Ringed { tile: Tile, arrival: Arrival? }
pub Ringed is Json

// Where a dusk leaves her. She's none until her first flock.
pub fn after_dusk(earlier: Ringed?, survey: Survey) -> Ringed? {
  last_tile = earlier?.tile
  tile = choose_roost(survey, last_tile) else return Ringed { tile: try last_tile, arrival: none }
  arrival: Arrival = if last_tile is none {
    :joined
  } else if last_tile == tile {
    :back
  } else {
    :moved
  }

  Ringed { tile, arrival }
}

// Her own tile is no steps away, so she goes back to it whenever it will take her.
fn choose_roost(survey: Survey, last_tile: Tile?) -> Tile? {
  open_roosts(survey).min_by(tile => (steps(last_tile else tile, tile), -survey.depths[tile], tile))
}
