// All that's kept from one visit to the next.
import json { Json }
import ./season { Season }
import ./sites { Site }

pub type Progress { pub readonly season: Season? = none, records: Map<Site, Size> = Map() }
pub Progress is Json

pub fn Progress.new() -> Progress { Progress {} }

// The largest flock that a site has had, in any season.
pub fn Progress.record(self, site: Site) -> Int { @records.get(site) else 0 }

pub fn Progress.keep(edit self, take season: Season) {
  claim every site: Site { @record(site) >= old @record(site) }

  @records[season.site] = max(@record(season.site), season.best_flock())
  @season = season
}
