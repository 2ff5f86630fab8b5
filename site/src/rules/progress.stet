// All that's kept from one visit to the next.
import json { Json }
import ./season { Season }
import ./sites { Site }

pub type Progress { pub readonly season: Season? = none, records: Map<Site, Size> = Map() }
  // Nothing ever lowers a record.
  claim every method {
    every site: Site { @record(site) >= old @record(site) }
  }

pub Progress is Json

pub fn Progress.new() -> Progress {
  claim result.season is none and every site: Site { result.record(site) == 0 }

  Progress {}
}

// Reads a save a part at a time, so that damage to the season or to a record loses only that part.
pub fn salvage(text: Str) -> Progress {
  var progress = Progress()
  save = json.parse(text) catch _ { return progress }
  if save.at("records").as_list() is some(records) {
    for record in records {
      (site, birds) = record.decode<(Site, Size)>() catch _ { continue }
      progress.records[site] = birds
    }
  }

  progress.season = save.at("season").decode<Season>() catch _ { return progress }
  progress
}

// The largest flock that a site has had, in any season.
pub fn Progress.record(self, site: Site) -> Int { @records.get(site) else 0 }

pub fn Progress.keep(edit self, take season: Season) {
  claim @season == season

  // The season's best flock becomes its site's record if it beats it, and no other record changes.
  claim @record(season.site) == max(old @record(season.site), season.best_flock())
  claim every site: Site {
    if site != season.site { @record(site) == old @record(site) }
  }

  @records[season.site] = max(@record(season.site), season.best_flock())
  @season = season
}

// A tab can miss what another one saves, so it says which season it last saw.
pub fn Progress.keep_if_current(edit self, seen: Season?, take season: Season) -> Bool {
  claim result == (old @season == seen)
  claim if not result { identical(self, old self) }
  claim if result {
    @season == season and @record(season.site) == max(old @record(season.site), season.best_flock())
  }

  claim every site: Site {
    if site != season.site { @record(site) == old @record(site) }
  }

  if @season != seen { return false }
  @keep(season)
  true
}
