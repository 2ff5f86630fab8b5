// A season as it's written in a save. Players have this text in their browsers, so the fields keep
// their names and their order, though the two stretches don't write theirs alike.
import ./evening { Evening }
import ./marsh { Marsh }
import ./ringed { Ringed }
import ./sites { Site }
import ./stretch { Stretch, Term }
import ./weather { Weather }
import ./winter { is_fair }

pub data SavedSeason {
  site: Site,
  marsh: Marsh,
  laid_today: Int,
  evenings: List<Evening>,
  // It's false on the twelfth night, which no morning follows. Older saves leave it out.
  awaits_morning: Bool = false,
  ringed: Ringed? = none,
  winter: SavedWinter? = none,
}

pub data SavedWinter {
  order: List<Weather>,
  marsh: Marsh,
  laid_today: Int,
  evenings: List<Evening>,
  is_night: Bool,
  ringed: Ringed? = none,
}

pub fn SavedSeason.new(site: Site, twelve_days: Stretch, winter: read Stretch?) -> SavedSeason {
  SavedSeason {
    site,
    marsh: twelve_days.marsh,
    laid_today: twelve_days.laid_today,
    evenings: twelve_days.evenings,
    awaits_morning: twelve_days.is_night and not twelve_days.is_last_night(),
    ringed: twelve_days.ringed,
    winter: winter.map(stretch => SavedWinter(stretch)),
  }
}

fn SavedWinter.new(winter: Stretch) -> SavedWinter {
  SavedWinter {
    order: winter.order,
    marsh: winter.marsh,
    laid_today: winter.laid_today,
    evenings: winter.evenings,
    is_night: winter.is_night,
    ringed: winter.ringed,
  }
}

// This is none if the save breaks the rules.
pub fn SavedSeason.twelve_days(self) -> Stretch? {
  is_last_night = @evenings.size == Term.twelve_days.days
  if is_last_night and @awaits_morning { return none }
  is_night = @awaits_morning or is_last_night
  Stretch.twelve_days(@marsh).resumed(@marsh, @laid_today, @evenings, is_night, @ringed)
}

// This is none if the save breaks the rules.
pub fn SavedWinter.after(self, twelfth_night: Stretch) -> Stretch? {
  if not is_fair(@order) { return none }
  twelfth_night.winter_after(@order).resumed(@marsh, @laid_today, @evenings, @is_night, @ringed)
}
