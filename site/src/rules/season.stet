// A season is twelve days on one site, and any winter that follows them. It moves play on by the
// rules in stretch.stet.
import json { Json }
import ./evening { Evening }
import ./grid { Tile }
import ./marsh { Piece }
import ./saved { SavedSeason }
import ./sites { Site }
import ./stretch { Stretch, Term }
import ./winter { draw_order }

pub type Season {
  pub readonly site: Site,
  // The stretch that's being played: the twelve days, and then each winter in its turn.
  pub readonly current: Stretch,
  // Once a winter has begun, the twelve days as they ended.
  twelfth_night: Stretch? = none,
}
  claim (@current.term == :winter) == (@twelfth_night is not none)
  claim if @twelfth_night is some(night) {
    night.term == :twelve_days and night.is_last_night() and night.first_volunteers == 0
  }

  // The twelfth night's volunteers help on a winter's first day. A season's first day has none.
  claim @current.first_volunteers == (@twelfth_night?.evenings.last()?.volunteers else 0)

  claim every method { @site == old @site }

  // Nothing that happens in a winter changes the twelfth night, or the flocks that earn stars.
  claim every method {
    if old @twelve_days().is_last_night() { @twelve_days() == old @twelve_days() }
  }

  // Nothing changes a winter's weather once it's been drawn.
  claim every method except [begin_winter] { @current.order == old @current.order }

pub Season is Json

pub Season is StandIn {
  fn stand_in(self) -> SavedSeason { SavedSeason(@site, @twelve_days(), @winter()) }

  fn from_stand_in(take saved: SavedSeason) -> Season? {
    twelve_days = try saved.twelve_days()
    winter = saved.winter else return Season { site: saved.site, current: twelve_days }
    if not twelve_days.is_last_night() { return none }
    Season { site: saved.site, current: try winter.after(twelve_days), twelfth_night: twelve_days }
  }
}

// A save loses nothing of a season.
pub proof fn reads_back(season: Season) { claim Season.from_stand_in(season.stand_in()) == season }

pub fn Season.new(site: Site) -> Season {
  spec days = result.current
  claim result.site == site and days.evenings.is_empty() and days.tiles_left() == 5
  claim days.marsh == site.first_marsh() and days.ringed is none
  claim days.day() == 1 and not days.is_night and result.winter() is none

  Season { site, current: Stretch.twelve_days(site.first_marsh()) }
}

pub fn Season.twelve_days(self) -> read Stretch {
  claim result == @current or result == @twelfth_night
  claim result.term == :twelve_days

  if @twelfth_night is some(night) { night } else { @current }
}

pub fn Season.winter(self) -> read Stretch? {
  claim (result is none) == (@twelfth_night is none)
  claim result is none or result == @current

  if @current.term == :winter { @current } else { none }
}

// The twelve days' evenings, and then the winter's.
pub fn Season.all_evenings(self) -> List<Evening> {
  claim result == @twelve_days().evenings + (@winter()?.evenings else [])

  (@twelfth_night?.evenings else []) + @current.evenings
}

pub fn Season.has_begun(self) -> Bool {
  @twelve_days().laid_today > 0 or not @twelve_days().evenings.is_empty()
}

// The twelve days score their largest flock, and a winter the sum of its flocks.
pub fn Season.score(self, term: Term) -> Int {
  claim if term == :twelve_days { result == @twelve_days().best_flock() }
  claim if term == :winter { result == (@winter()?.total() else 0) }

  match term {
    :twelve_days => @twelve_days().best_flock()
    :winter => @winter()?.total() else 0
  }
}

pub fn Season.lay(edit self, piece: Piece, tile: Tile) {
  claim succeeds == (old @current.refusal(piece, tile) is none)
  claim if fails { identical(self, old self) }
  claim if succeeds { @current == (old @current).after_move(piece, tile) }

  if @current.refusal(piece, tile) is some(refusal) { fail refusal }
  @current = @current.after_move(piece, tile)
}

// Calls the dusk, unless the day can't end yet.
pub fn Season.end_day(edit self) -> Bool {
  claim result == old @current.can_end_day()
  claim if result { @current == (old @current).at_nightfall() } else { identical(self, old self) }

  // One day never has two dusks.
  claim not @current.can_end_day()

  if not @current.can_end_day() { return false }
  @current = @current.at_nightfall()
  true
}

// Ends the night. It does nothing by day, or on the last night.
pub fn Season.begin_day(edit self) -> Bool {
  claim result == (old @current.is_night and not old @current.is_last_night())
  claim if result { @current == (old @current).next_morning() } else { identical(self, old self) }

  if not @current.is_night or @current.is_last_night() { return false }
  @current = @current.next_morning()
  true
}

// Begins a winter from the twelfth night, in place of any that has ended. It does nothing before
// the last night.
pub fn Season.begin_winter(edit self, seed: Int) -> Bool {
  claim result == old @current.is_last_night()
  claim if not result { identical(self, old self) }
  claim if result {
    @current.term == :winter
      and @current.day() == 1
      and not @current.is_night
      and @current.laid_today == 0
      and @current.marsh == old @twelve_days().marsh
      and @all_evenings() == old @twelve_days().evenings
      and @current.ringed == old @twelve_days().ringed
      and @current.order != old @current.order
  }

  if not @current.is_last_night() { return false }
  twelfth_night = copy @twelve_days()
  winter = twelfth_night.winter_after(draw_order(seed, @current.order))
  self = Season { site: @site, current: winter, twelfth_night }
  true
}
