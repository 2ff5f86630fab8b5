// A season is twelve days on one site. Each day has a few tiles to lay, and then one dusk.
import json { Json }
import ./grid { Tile, tile_count }
import ./marsh { Ground, Marsh }
import ./sites { Site }
import ./survey { Survey, food_due, perches_due }
import ./visitors { Volunteers }
import ./weather { Weather, weathered }

pub const season_length = 12
pub const tiles_per_day = 5

// What the player can lay.
pub table Piece | ground: Ground {
  reeds         | :reeds
  water         | :water
  pasture       | :pasture
  path          | :path
}

claim every piece: Piece { piece.ground.name == piece.name }

pub type Refusal = season_over | night | out_of_tiles | fixed | already_there

pub data Evening { food: Size, perches: Size, volunteers: Volunteers }
pub Evening is Json

pub fn Evening.birds(self) -> Int { min(@food, @perches) }

// The evening that this marsh would have, in this weather.
pub fn forecast(marsh: Marsh, weather: Weather? = none) -> Evening {
  spec land = weathered(marsh, weather)
  claim result.food == range_list(0, tile_count).sum(tile => food_due(land, weather, tile))
  claim result.perches == range_list(0, tile_count).sum(tile => perches_due(land, weather, tile))
  claim result.birds() == Survey(marsh, weather).birds()
  claim result.volunteers == visitors.volunteers(Survey(marsh, weather))

  survey = Survey(marsh, weather)
  Evening {
    food: survey.total_food(),
    perches: survey.total_perches(),
    volunteers: visitors.volunteers(survey),
  }
}

pub type Season {
  pub readonly site: Site,
  pub readonly marsh: Marsh,
  pub readonly laid_today: Int,
  pub readonly evenings: List<Evening>,
  // The latest evening lasts until the player asks for the morning. Older saves leave this out.
  awaits_morning: Bool = false,
}
  claim 0 <= @laid_today <= tiles_after(@evenings)
  claim @evenings.size <= season_length
  claim if @awaits_morning { @laid_today == 0 and 0 < @evenings.size < season_length }

pub Season is Json

// Each of last night's volunteers lays one more tile.
fn tiles_after(evenings: [Evening]) -> Int { tiles_per_day + (evenings.last()?.volunteers else 0) }

pub fn Season.new(site: Site) -> Season {
  claim result.site == site and result.evenings.is_empty() and result.tiles_left() == 5
  claim result.marsh == site.first_marsh()
  claim result.day() == 1 and not result.is_night()

  Season { site, marsh: site.first_marsh(), laid_today: 0, evenings: [] }
}

pub fn Season.is_over(self) -> Bool {
  claim result == (@evenings.size >= 12)

  @evenings.size == season_length
}

// No morning follows the last evening.
pub fn Season.is_night(self) -> Bool { @awaits_morning or @is_over() }

// A night belongs to the day that it ends.
pub fn Season.day(self) -> Int {
  @evenings.size + (if @is_night() { 0 } else { 1 })
}

pub fn Season.has_begun(self) -> Bool { @laid_today > 0 or not @evenings.is_empty() }

pub fn Season.tiles_today(self) -> Int { tiles_after(@evenings) }

pub fn Season.tiles_left(self) -> Int {
  claim result >= 0 and @laid_today + result == 5 + (@evenings.last()?.volunteers else 0)

  @tiles_today() - @laid_today
}

pub fn Season.is_dusk_due(self) -> Bool { not @is_over() and @tiles_left() == 0 }

pub fn Season.best_flock(self) -> Int {
  // No evening had more birds than this, and one had just this many.
  claim every evening in @evenings { evening.birds() <= result }
  claim if @evenings.is_empty() {
    result == 0
  } else {
    any evening in @evenings { evening.birds() == result }
  }

  @evenings.map(evening => evening.birds()).max() else 0
}

// Why this piece can't be laid there now, or none if it can.
pub fn Season.refusal(self, piece: Piece, tile: Tile) -> Refusal? {
  if @is_over() { return :season_over }
  if @is_night() { return :night }
  if @tiles_left() == 0 { return :out_of_tiles }
  if @marsh.ground[tile].is_fixed { return :fixed }
  if @marsh.ground[tile] == piece.ground { return :already_there }
  none
}

pub fn Season.lay(edit self, piece: Piece, tile: Tile) {
  spec there = (old @marsh).ground[tile]
  spec has_tile = not old @is_over() and not old @is_night() and old @tiles_left() > 0
  claim succeeds == (has_tile and not there.is_fixed and there != piece.ground)
  claim if fails { identical(self, old self) }
  claim if succeeds {
    @marsh.ground[tile] == piece.ground and @laid_today == old @laid_today + 1
  }

  claim @evenings == old @evenings and @site == old @site
  claim @is_night() == old @is_night()

  // No other tile changes, and nor does an oak or the gate.
  claim every other in 0..tile_count {
    was = (old @marsh).ground[other]
    if other != tile or was.is_fixed { @marsh.ground[other] == was }
  }

  if @refusal(piece, tile) is some(refusal) { fail refusal }
  @marsh.ground[tile] = piece.ground
  @laid_today += 1
}

// The marsh that a move would leave, or none if the move would be refused.
pub fn Season.marsh_after(self, piece: Piece, tile: Tile) -> Marsh? {
  claim (result is none) == (@refusal(piece, tile) is not none)
  claim if result is some(after) {
    after.ground == @marsh.ground.with_item_at(tile, piece.ground)
  }

  var trial = copy self
  trial.lay(piece, tile) catch _ { return none }
  trial.marsh
}

// Counts the evening's flock and starts the night. It does nothing until the day's tiles are laid.
pub fn Season.end_day(edit self) -> Bool {
  claim result == old @is_dusk_due()
  claim result == (not old @is_over() and old @tiles_left() == 0)
  claim if not result { identical(self, old self) }
  claim if result {
    @evenings == old @evenings + [forecast(@marsh)] and @laid_today == 0
  }

  claim @marsh == old @marsh and @site == old @site
  claim if result { @is_night() and @day() == old @day() }

  // One day never has two dusks.
  claim not @is_dusk_due()

  if not @is_dusk_due() { return false }
  @evenings.push(forecast(@marsh))
  @laid_today = 0
  @awaits_morning = not @is_over()
  true
}

// Ends the night. It does nothing by day, or once the season is over.
pub fn Season.begin_day(edit self) -> Bool {
  claim result == (old @is_night() and not old @is_over())
  claim if not result { identical(self, old self) }
  claim if result {
    not @is_night() and @day() == old @day() + 1 and @laid_today == 0
  }

  // The morning counts no evening again, and changes neither the marsh nor the tiles to lay.
  claim @evenings == old @evenings and @marsh == old @marsh and @site == old @site
  claim @tiles_left() == old @tiles_left()

  if not @awaits_morning { return false }
  @awaits_morning = false
  true
}
