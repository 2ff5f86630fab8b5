// The winter's weather, and the ice and floods that lie over a marsh without changing it. The
// twelve days of a season have no weather.
import json { Json }
import ./grid { Tile, tile_count, touches, touches_fence }
import ./marsh { Ground, Marsh }

pub type Weather = frost | flood | gale | fog
pub Weather is Json

// Ice counts as bare dry land. It isn't a kind of Ground, so it can't be laid or saved.
pub table Cover | counts_as: Ground {
  ice           | :drained
  floodwater    | :water
}

// This goes by the tiles as they were laid, so neither ice nor a flood spreads.
pub fn cover_on(marsh: Marsh, weather: Weather?, tile: Tile) -> Cover? {
  claim (result == :ice) == (weather == :frost and would_freeze(marsh, tile))
  claim (result == :floodwater) == (weather == :flood and would_flood(marsh, tile))

  ground = marsh.ground[tile]
  if weather == :frost and ground == :water and marsh.depth(tile) == 1 { return :ice }
  if weather == :flood
      and ground is :drained | :pasture | :path
      and is_between_waters(marsh, tile) {
    return :floodwater
  }

  none
}

fn is_between_waters(marsh: Marsh, tile: Tile) -> Bool {
  var has_found_one = false
  for other in 0..tile_count {
    invariant has_found_one == any first in 0..other { is_water_beside(marsh, tile, first) }

    if marsh.ground[other] != :water or grid.steps(tile, other) != 1 { continue }
    if has_found_one { return true }
    has_found_one = true
  }

  false
}

pub spec fn would_freeze(marsh: Marsh, tile: Tile) -> Bool {
  touches_land = any other in 0..tile_count {
    not marsh.ground[other].is_wet and touches(tile, other)
  }

  marsh.ground[tile] == :water and (touches_land or touches_fence(tile))
}

pub spec fn would_flood(marsh: Marsh, tile: Tile) -> Bool {
  marsh.ground[tile] is :drained | :pasture | :path and any second in 0..tile_count {
    is_water_beside(marsh, tile, second)
      and any first in 0..second { is_water_beside(marsh, tile, first) }
  }
}

spec fn is_water_beside(marsh: Marsh, tile: Tile, other: Tile) -> Bool {
  marsh.ground[other] == :water and touches(tile, other)
}

// What the weather leaves of a marsh, for all the other rules to go by.
pub fn weathered(marsh: Marsh, weather: Weather?) -> Marsh {
  claim every tile in 0..tile_count {
    result.ground[tile]
      == if weather == :frost and would_freeze(marsh, tile) {
        Ground.drained
      } else if weather == :flood and would_flood(marsh, tile) {
        Ground.water
      } else {
        marsh.ground[tile]
      }
  }

  // No weather takes away a reed, an oak or the gate, or makes one.
  claim every tile in 0..tile_count {
    (was, now) = (marsh.ground[tile], result.ground[tile])
    if was is :reeds | :oak | :gate or now is :reeds | :oak | :gate { now == was }
  }

  Marsh {
    ground: List.filled_by(tile_count, tile => {
      cover_on(marsh, weather, tile)?.counts_as else marsh.ground[tile]
    }),
  }
}
