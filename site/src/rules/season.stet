// A season is twelve days on one site. Each day has a few tiles to lay, and then one dusk.
// A winter may follow.
import json { Json }
import ./grid { Tile, tile_count }
import ./marsh { Ground, Marsh }
import ./ringed { Ringed, after_dusk }
import ./sites { Site }
import ./survey { Survey, food_due, perches_due }
import ./visitors { Volunteers }
import ./weather { Weather, weathered }
import ./winter { Winter, draw_order, winter_tiles_per_day }

pub const season_length = 12
pub const tiles_per_day = 5

// What the player can lay.
pub table Piece | ground: Ground {
  reeds         | :reeds
  water         | :water
  pasture       | :pasture
  path          | :path
}

claim every piece: Piece { piece.ground.name == piece.name }

pub type Refusal = season_over | night | out_of_tiles | fixed | already_there

pub data Evening { food: Size, perches: Size, volunteers: Volunteers }
pub Evening is Json

pub fn Evening.birds(self) -> Int { min(@food, @perches) }

// The evening that this marsh would have, in this weather.
pub fn forecast(marsh: Marsh, weather: Weather? = none) -> Evening {
  spec land = weathered(marsh, weather)
  claim result.food == range_list(0, tile_count).sum(tile => food_due(land, weather, tile))
  claim result.perches == range_list(0, tile_count).sum(tile => perches_due(land, weather, tile))
  claim result.birds() == Survey(marsh, weather).birds()
  claim result.volunteers == visitors.volunteers(Survey(marsh, weather))

  survey = Survey(marsh, weather)
  Evening {
    food: survey.total_food(),
    perches: survey.total_perches(),
    volunteers: visitors.volunteers(survey),
  }
}

pub type Season {
  pub readonly site: Site,
  pub readonly marsh: Marsh,
  pub readonly laid_today: Int,
  pub readonly evenings: List<Evening>,
  // The latest evening lasts until the player asks for the morning. Older saves leave this out.
  awaits_morning: Bool = false,
  pub readonly ringed: Ringed? = none,
  // Once there's a winter, play goes on in it, and the fields above hold the twelfth night.
  pub readonly winter: Winter? = none,
}
  claim 0 <= @laid_today <= tiles_after(@evenings)
  claim @evenings.size <= season_length
  claim if @awaits_morning { @laid_today == 0 and 0 < @evenings.size < season_length }
  claim if @winter is some(winter) {
    @evenings.size == season_length and winter.laid_today <= winter_tiles_after(@evenings, winter)
  }

  // Nothing that happens in a winter changes the twelfth night, or the flocks that earn stars.
  claim every method {
    if old @is_over() {
      @marsh == old @marsh and @evenings == old @evenings and @ringed == old @ringed
    }
  }

pub Season is Json

// Each of last night's volunteers lays one more tile.
fn tiles_after(evenings: [Evening]) -> Int { tiles_per_day + (evenings.last()?.volunteers else 0) }

fn winter_tiles_after(evenings: [Evening], winter: Winter) -> Int {
  winter_tiles_per_day
    + (winter.evenings.last()?.volunteers else evenings.last()?.volunteers else 0)
}

pub fn Season.new(site: Site) -> Season {
  claim result.site == site and result.evenings.is_empty() and result.tiles_left() == 5
  claim result.marsh == site.first_marsh()
  claim result.day() == 1 and not result.is_night() and result.winter is none
  claim result.latest_ringed() is none

  Season { site, marsh: site.first_marsh(), laid_today: 0, evenings: [] }
}

// Whether the twelve days are done, as they are all winter.
pub fn Season.is_over(self) -> Bool {
  claim result == (@evenings.size >= 12)

  @evenings.size == season_length
}

// No morning follows the twelfth night, or a winter's eighth.
pub fn Season.is_last_night(self) -> Bool {
  claim result == (@is_night() and @day() == if @winter is none { 12 } else { 8 })

  @winter?.is_over() else @is_over()
}

pub fn Season.is_night(self) -> Bool { @winter?.is_night else (@awaits_morning or @is_over()) }

// A night belongs to the day that it ends. A winter counts its days from 1 again.
pub fn Season.day(self) -> Int {
  @winter?.day() else (@evenings.size + (if @is_night() { 0 } else { 1 }))
}

pub fn Season.weather(self) -> Weather? { @winter?.weather() }

// The tiles as they've been laid so far, in the winter too.
pub fn Season.latest_marsh(self) -> read Marsh {
  if @winter is some(winter) { winter.marsh } else { @marsh }
}

pub fn Season.latest_ringed(self) -> Ringed? {
  if @winter is some(winter) { winter.ringed } else { @ringed }
}

// The ringed starling, if it's night and she came with the flock.
pub fn Season.ringed_tonight(self) -> Ringed? {
  if @is_night() and @latest_ringed()?.arrival is not none { @latest_ringed() } else { none }
}

pub fn Season.all_evenings(self) -> List<Evening> {
  if @winter is some(winter) { @evenings + winter.evenings } else { @evenings }
}

pub fn Season.winter_total(self) -> Int { @winter?.total() else 0 }

pub fn Season.has_begun(self) -> Bool { @laid_today > 0 or not @evenings.is_empty() }

pub fn Season.tiles_today(self) -> Int {
  if @winter is some(winter) {
    winter_tiles_after(@evenings, winter)
  } else {
    tiles_after(@evenings)
  }
}

pub fn Season.tiles_laid(self) -> Int { @winter?.laid_today else @laid_today }

pub fn Season.tiles_left(self) -> Int {
  spec own = if @winter is none { 5 } else { 2 }
  claim result >= 0 and @tiles_laid() + result == own + (@all_evenings().last()?.volunteers else 0)

  @tiles_today() - @tiles_laid()
}

// Only in winter can the dusk be called with tiles unlaid.
pub fn Season.can_end_day(self) -> Bool {
  not @is_night() and (@tiles_left() == 0 or @winter is not none)
}

pub fn Season.best_flock(self) -> Int {
  // No evening had more birds than this, and one had just this many.
  claim every evening in @evenings { evening.birds() <= result }
  claim if @evenings.is_empty() {
    result == 0
  } else {
    any evening in @evenings { evening.birds() == result }
  }

  @evenings.map(evening => evening.birds()).max() else 0
}

// Why this piece can't be laid there now, or none if it can. Ice and floods make no difference.
pub fn Season.refusal(self, piece: Piece, tile: Tile) -> Refusal? {
  if @is_last_night() { return :season_over }
  if @is_night() { return :night }
  if @tiles_left() == 0 { return :out_of_tiles }
  if @latest_marsh().ground[tile].is_fixed { return :fixed }
  if @latest_marsh().ground[tile] == piece.ground { return :already_there }
  none
}

// It's the same site, and if it's winter, all eight days have the same weather.
spec fn carries_on(earlier: Season, later: Season) -> Bool {
  later.site == earlier.site and later.winter?.order == earlier.winter?.order
}

pub fn Season.lay(edit self, piece: Piece, tile: Tile) {
  spec there = (old @latest_marsh()).ground[tile]
  spec has_tile = not old @is_last_night() and not old @is_night() and old @tiles_left() > 0
  claim succeeds == (has_tile and not there.is_fixed and there != piece.ground)
  claim if fails { identical(self, old self) }
  claim if succeeds {
    @latest_marsh().ground[tile] == piece.ground and @tiles_laid() == old @tiles_laid() + 1
  }

  claim @all_evenings() == old @all_evenings() and carries_on(old self, self)
  claim @is_night() == old @is_night() and @latest_ringed() == old @latest_ringed()

  // No other tile changes, and nor does an oak or the gate.
  claim every other in 0..tile_count {
    was = (old @latest_marsh()).ground[other]
    if other != tile or was.is_fixed { @latest_marsh().ground[other] == was }
  }

  if @refusal(piece, tile) is some(refusal) { fail refusal }
  if edit @winter is some(winter) {
    winter.lay(piece.ground, tile)
  } else {
    @marsh.ground[tile] = piece.ground
    @laid_today += 1
  }
}

// The marsh that a move would leave, or none if the move would be refused.
pub fn Season.marsh_after(self, piece: Piece, tile: Tile) -> Marsh? {
  claim (result is none) == (@refusal(piece, tile) is not none)
  claim if result is some(after) {
    after.ground == @latest_marsh().ground.with_item_at(tile, piece.ground)
  }

  var trial = copy self
  trial.lay(piece, tile) catch _ { return none }
  trial.latest_marsh()
}

// Counts the evening's flock and starts the night, unless the day can't end yet.
pub fn Season.end_day(edit self) -> Bool {
  claim result == old @can_end_day()
  claim if @winter is none { result == (not old @is_over() and old @tiles_left() == 0) }
  claim if @winter is not none { result == not old @is_night() }
  claim if not result { identical(self, old self) }
  claim if result {
    @all_evenings() == old @all_evenings() + [forecast(@latest_marsh(), weather: @weather())]
      and @tiles_laid() == 0
  }

  // Whatever the weather, every tile stays as it was laid.
  claim @latest_marsh() == old @latest_marsh() and carries_on(old self, self)
  claim if result { @is_night() and @day() == old @day() }

  // The ringed starling chooses from that evening's roosts, and is in its flock if it has one.
  spec survey = Survey(old @latest_marsh(), old @weather())
  claim if result { @latest_ringed() == after_dusk(old @latest_ringed(), survey) }
  claim if result {
    @ringed_tonight() == if survey.birds() > 0 { @latest_ringed() } else { none }
  }

  // One day never has two dusks.
  claim not @can_end_day()

  if not @can_end_day() { return false }
  if edit @winter is some(winter) {
    winter.end_day()
  } else {
    @ringed = after_dusk(@ringed, Survey(@marsh))
    @evenings.push(forecast(@marsh))
    @laid_today = 0
    @awaits_morning = not @is_over()
  }

  true
}

// Ends the night. It does nothing by day, or on the last night.
pub fn Season.begin_day(edit self) -> Bool {
  claim result == (old @is_night() and not old @is_last_night())
  claim if not result { identical(self, old self) }
  claim if result {
    not @is_night() and @day() == old @day() + 1 and @tiles_laid() == 0
  }

  // The morning counts no evening again, and changes neither the marsh nor the tiles to lay.
  claim @all_evenings() == old @all_evenings() and @latest_marsh() == old @latest_marsh()
  claim @tiles_left() == old @tiles_left() and carries_on(old self, self)
  claim @latest_ringed() == old @latest_ringed()

  // It brings the weather that last night's outlook gave for tomorrow.
  claim if result and old @winter is some(last_night) { @weather() == last_night.outlook()[1] }

  if not @is_night() or @is_last_night() { return false }
  if edit @winter is some(winter) { winter.begin_day() } else { @awaits_morning = false }
  true
}

// Begins a winter from the twelfth night, in place of any that has ended. It does nothing before
// the last night.
pub fn Season.begin_winter(edit self, seed: Int) -> Bool {
  claim result == old @is_last_night() and @site == old @site
  claim if not result { identical(self, old self) }
  claim if result {
    @winter is not none
      and @day() == 1
      and not @is_night()
      and @tiles_laid() == 0
      and @latest_marsh() == old @marsh
      and @all_evenings() == old @evenings
      and @latest_ringed() == old @ringed
      and @winter?.order != (old @winter)?.order
  }

  if not @is_last_night() { return false }
  @winter = Winter(@marsh, draw_order(seed, @winter?.order else []), @ringed)
  true
}
