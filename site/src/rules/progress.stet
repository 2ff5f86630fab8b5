// All that's kept from one visit to the next.
import json { Json }
import ./season { Season }
import ./sites { Site }
import ./stretch { Term }

// A winter's eight flocks can add up to more than a Size holds.
type Best = Int where it >= 0

pub type Progress {
  pub readonly season: Season? = none,
  records: Map<Site, Best> = Map(),
  winter_records: Map<Site, Best> = Map(),
}
  // Nothing ever lowers a best.
  claim every method {
    every site: Site {
      every term: Term { @best(site, term) >= old @best(site, term) }
    }
  }

pub Progress is Json

pub fn Progress.new() -> Progress {
  claim result.season is none
  claim every site: Site {
    every term: Term { result.best(site, term) == 0 }
  }

  Progress {}
}

// Reads a save a part at a time, so that damage to the season, its winter or a record loses only
// that part.
pub fn salvage(text: Str) -> Progress {
  save = json.parse(text) catch _ { return Progress() }
  Progress {
    season: salvage_season(save.at("season")),
    records: salvage_records(save.at("records")),
    winter_records: salvage_records(save.at("winter_records")),
  }
}

fn salvage_records(saved: json.Node) -> Map<Site, Best> {
  var sound = Map<Site, Best>()
  records = saved.as_list() else return sound
  for record in records {
    (site, birds) = record.decode<(Site, Best)>() catch _ { continue }
    sound[site] = birds
  }

  sound
}

fn salvage_season(saved: json.Node) -> Season? {
  if json.try_decode<Season>(saved.json()) is some(whole) { return whole }
  var fields = saved.tree() catch _ { return none }
  _ = fields.remove("winter")
  json.try_decode<Season>(fields.json())
}

// A site's best flock in any twelve days, or its best total in any winter, finished or not.
pub fn Progress.best(self, site: Site, term: Term) -> Int {
  // Whatever a save held, the season that's kept has scored no more.
  claim if @season is some(kept) and kept.site == site { result >= kept.score(term) }

  recorded = match term {
    :twelve_days => @records.get(site)
    :winter => @winter_records.get(site)
  }

  max(recorded else 0, @season_at(site)?.score(term) else 0)
}

fn Progress.season_at(self, site: Site) -> read Season? {
  if @season is some(kept) and kept.site == site { kept } else { none }
}

// Each of the season's scores becomes its site's best if it beats it, and no other best changes.
spec fn has_kept_bests(earlier: Progress, later: Progress, season: Season) -> Bool {
  every site: Site {
    every term: Term {
      was = earlier.best(site, term)
      later.best(site, term) == if site == season.site { max(was, season.score(term)) } else { was }
    }
  }
}

pub fn Progress.keep(edit self, take season: Season) {
  claim @season == season and has_kept_bests(old self, self, season)

  // If a record was damaged, the season that's about to go is all that shows it.
  @write_records()
  @season = season
  @write_records()
}

fn Progress.write_records(edit self) {
  site = @season?.site else return
  @records[site] = @best(site, :twelve_days)
  if @best(site, :winter) > 0 { @winter_records[site] = @best(site, :winter) }
}

// A tab can miss what another one saves, so it says which season it last saw.
pub fn Progress.keep_if_current(edit self, seen: Season?, take season: Season) -> Bool {
  claim result == (old @season == seen)
  claim if not result { identical(self, old self) }
  claim if result { @season == season and has_kept_bests(old self, self, season) }

  if @season != seen { return false }
  @keep(season)
  true
}
