// What a dusk counts.
import json { Json }
import ./grid { tile_count }
import ./marsh { Marsh }
import ./survey { Survey, food_due, perches_due }
import ./visitors { Volunteers }
import ./weather { Weather, weathered }

pub data Evening { food: Size, perches: Size, volunteers: Volunteers }
pub Evening is Json

pub fn Evening.birds(self) -> Int { min(@food, @perches) }

// The evening that this marsh would have, in this weather.
pub fn forecast(marsh: Marsh, weather: Weather? = none) -> Evening {
  spec land = weathered(marsh, weather)
  claim result.food == range_list(0, tile_count).sum(tile => food_due(land, weather, tile))
  claim result.perches == range_list(0, tile_count).sum(tile => perches_due(land, weather, tile))
  claim result.birds() == Survey(marsh, weather).birds()
  claim result.volunteers == visitors.volunteers(Survey(marsh, weather))

  survey = Survey(marsh, weather)
  Evening {
    food: survey.total_food(),
    perches: survey.total_perches(),
    volunteers: visitors.volunteers(survey),
  }
}
