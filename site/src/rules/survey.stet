// Counts what a marsh has to offer the starlings: safe perches, and food that they can reach.
import ./grid { Tile, steps, tile_count, touches, touches_fence }
import ./marsh { Marsh, PerTile }
import ./weather { Weather, weathered }

// A stoat will go one step from dry land, so starlings sleep at least two steps in.
const safe_depth = 2

// How many steps from a roost the starlings will go to feed.
pub fn feeding_range(weather: Weather?) -> Int {
  if weather == :fog { 2 } else { 3 }
}

// How many birds a tile of pasture feeds. Beside open water the ground is damp, and full of grubs.
pub const dry_pasture_food = 80
pub const damp_pasture_food = 160

pub const most_perches = 180

pub type Perches = Int where 0 <= it <= most_perches
pub type Food = Int where 0 <= it <= damp_pasture_food

pub table perches_at_depth(depth: Int) -> Perches {
  ..=1 => 0
  2    => 60
  3    => 120
  else => most_perches
}

// What was found on each tile, in one day's weather. A tile that has any perches is a roost.
pub type Survey {
  pub readonly weather: Weather?,
  // The marsh as that weather leaves it.
  pub readonly land: Marsh,
  pub readonly depths: PerTile<Int>,
  pub readonly perches: PerTile<Perches>,
  pub readonly food: PerTile<Food>,
}

// This takes the marsh as it was laid.
pub fn Survey.new(marsh: Marsh, weather: Weather? = none) -> Survey {
  claim result.weather == weather and result.land == weathered(marsh, weather)
  claim every tile in 0..tile_count { result.depths[tile] == result.land.depth(tile) }

  claim every tile in 0..tile_count {
    result.perches[tile] == perches_due(result.land, weather, tile)
  }

  claim every tile in 0..tile_count { result.food[tile] == food_due(result.land, weather, tile) }

  land = weathered(marsh, weather)
  depths = List.filled_by(tile_count, tile => land.depth(tile))
  perches: PerTile<Perches> = List.filled_by(tile_count, tile => {
    is_windswept = weather == :gale and depths[tile] == safe_depth
    if land.ground[tile] == :reeds and not is_windswept {
      perches_at_depth(depths[tile])
    } else {
      0
    }
  })

  food: PerTile<Food> = List.filled_by(tile_count, tile => {
    reachable_food(land, perches, feeding_range(weather), tile)
  })

  Survey { weather, land, depths, perches, food }
}

// What a sleeping bird needs, said without any counting of steps.
pub spec fn is_safe(marsh: Marsh, tile: Tile) -> Bool {
  marsh.ground[tile] == :reeds
    and not touches_fence(tile)
    and every other in 0..tile_count { marsh.ground[other].is_wet or not touches(tile, other) }
}

// These three have the README's numbers written out, so that they don't share a slip with the code.
pub spec fn is_roost(land: Marsh, weather: Weather?, tile: Tile) -> Bool {
  is_safe(land, tile) and not (weather == :gale and land.depth(tile) == 2)
}

pub spec fn perches_due(land: Marsh, weather: Weather?, tile: Tile) -> Int {
  if is_roost(land, weather, tile) { 60 * min(land.depth(tile) - 1, 3) } else { 0 }
}

pub spec fn food_due(land: Marsh, weather: Weather?, tile: Tile) -> Int {
  range = if weather == :fog { 2 } else { 3 }
  is_in_range = any roost in 0..tile_count {
    is_roost(land, weather, roost) and steps(tile, roost) <= range
  }

  is_damp = any other in 0..tile_count { land.ground[other] == :water and touches(tile, other) }
  if land.ground[tile] != :pasture or not is_in_range { 0 } else if is_damp { 160 } else { 80 }
}

fn reachable_food(marsh: Marsh, perches: PerTile<Perches>, range: Int, tile: Tile) -> Food {
  if marsh.ground[tile] != :pasture { return 0 }
  if not grid.any_within(tile, range, other => perches[other] > 0) { return 0 }
  if is_beside_water(marsh, tile) { damp_pasture_food } else { dry_pasture_food }
}

fn is_beside_water(marsh: Marsh, tile: Tile) -> Bool {
  grid.any_within(tile, 1, other => marsh.ground[other] == :water)
}

pub fn Survey.total_perches(self) -> Int { @perches.sum(perches => Int(perches)) }

pub fn Survey.total_food(self) -> Int { @food.sum(food => Int(food)) }

// How many starlings come at dusk.
pub fn Survey.birds(self) -> Int {
  // None goes hungry or without a perch, and none stays away while there's both for it.
  claim 0 <= result <= @total_food() and result <= @total_perches()
  claim result == @total_food() or result == @total_perches()

  min(@total_food(), @total_perches())
}
