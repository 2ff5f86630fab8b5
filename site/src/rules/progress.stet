// All that's kept from one visit to the next.
import json { Json }
import ./season { Season }
import ./sites { Site }

// A winter's eight flocks can add up to more than a Size holds.
type Best = Int where it >= 0

pub type Progress {
  pub readonly season: Season? = none,
  records: Map<Site, Best> = Map(),
  winter_records: Map<Site, Best> = Map(),
}
  // Nothing ever lowers a record.
  claim every method {
    every site: Site {
      @record(site) >= old @record(site) and @winter_record(site) >= old @winter_record(site)
    }
  }

pub Progress is Json

pub fn Progress.new() -> Progress {
  claim result.season is none and every site: Site { result.record(site) == 0 }
  claim every site: Site { result.winter_record(site) == 0 }

  Progress {}
}

// Reads a save a part at a time, so that damage to the season, its winter or a record loses only
// that part.
pub fn salvage(text: Str) -> Progress {
  save = json.parse(text) catch _ { return Progress() }
  Progress {
    season: salvage_season(save.at("season")),
    records: salvage_records(save.at("records")),
    winter_records: salvage_records(save.at("winter_records")),
  }
}

fn salvage_records(saved: json.Node) -> Map<Site, Best> {
  var sound = Map<Site, Best>()
  records = saved.as_list() else return sound
  for record in records {
    (site, birds) = record.decode<(Site, Best)>() catch _ { continue }
    sound[site] = birds
  }

  sound
}

fn salvage_season(saved: json.Node) -> Season? {
  if json.try_decode<Season>(saved.json()) is some(whole) { return whole }
  var fields = saved.tree() catch _ { return none }
  _ = fields.remove("winter")
  json.try_decode<Season>(fields.json())
}

// The largest flock that a site has had, in any season.
pub fn Progress.record(self, site: Site) -> Int {
  // Whatever a save held, no flock of the season that's kept is larger.
  claim if @season is some(kept) and kept.site == site {
    every evening in kept.twelve_days().evenings { result >= evening.birds() }
  }

  max(@records.get(site) else 0, @season_at(site)?.twelve_days().best_flock() else 0)
}

// The largest total that any winter has reached on a site, finished or not.
pub fn Progress.winter_record(self, site: Site) -> Int {
  // Whatever a save held, the winter that's kept has no more.
  claim if @season is some(kept) and kept.site == site and kept.winter() is some(winter) {
    result >= winter.total()
  }

  max(@winter_records.get(site) else 0, @season_at(site)?.winter()?.total() else 0)
}

fn Progress.season_at(self, site: Site) -> read Season? {
  if @season is some(kept) and kept.site == site { kept } else { none }
}

pub fn Progress.keep(edit self, take season: Season) {
  claim @season == season

  // The season's best flock becomes its site's record if it beats it, and no other record changes.
  claim @record(season.site) == max(old @record(season.site), season.twelve_days().best_flock())
  claim every site: Site {
    if site != season.site { @record(site) == old @record(site) }
  }

  claim has_kept_winter(old self, self, season)

  // If a record was damaged, the season that's about to go is all that shows it.
  @write_records()
  @season = season
  @write_records()
}

fn Progress.write_records(edit self) {
  site = @season?.site else return
  @records[site] = @record(site)
  if @winter_record(site) > 0 { @winter_records[site] = @winter_record(site) }
}

// The same goes for a winter's total, and the winter records.
spec fn has_kept_winter(earlier: Progress, later: Progress, season: Season) -> Bool {
  every site: Site {
    total = if site == season.site { season.winter()?.total() else 0 } else { 0 }
    later.winter_record(site) == max(earlier.winter_record(site), total)
  }
}

// A tab can miss what another one saves, so it says which season it last saw.
pub fn Progress.keep_if_current(edit self, seen: Season?, take season: Season) -> Bool {
  claim result == (old @season == seen)
  claim if not result { identical(self, old self) }
  claim if result {
    @season == season
      and @record(season.site) == max(old @record(season.site), season.twelve_days().best_flock())
  }

  claim every site: Site {
    if site != season.site { @record(site) == old @record(site) }
  }

  claim if result { has_kept_winter(old self, self, season) }

  if @season != seen { return false }
  @keep(season)
  true
}
