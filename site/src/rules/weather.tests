import ./roosting { settle }
import ./samples { twelfth_night }
import ./survey { Survey }
import ./visitors { watchers }

// Long Meadow's winning marsh, with these tiles laid on it.
fn meadow(moves: [(Ground, Tile)] = []) -> Marsh {
  var marsh = twelfth_night(:meadow).current.marsh
  for (ground, tile) in moves { marsh.ground[tile] = ground }
  marsh
}

fn covered(marsh: Marsh, weather: Weather) -> List<Tile> {
  grid.all_tiles.filter(tile => cover_on(marsh, weather, tile) is not none)
}

// The flock, the food and the perches.
fn figures(survey: Survey) -> List<Int> {
  [survey.birds(), survey.total_food(), survey.total_perches()]
}

fn birds_at_depth(survey: Survey, depth: Int) -> Int {
  settle(survey).count(perch => survey.depths[perch.tile] == depth)
}

fn volunteers_on(survey: Survey) -> List<Tile> {
  watchers(survey).filter(it => it.is_volunteer).map(it => it.tile).sorted()
}

test "in frost, ice is dry land, and doesn't make pasture feed more" {
  survey = Survey(meadow(), weather: :frost)
  expect covered(meadow(), :frost).size == 21 and not survey.land.ground.has(:water)
  expect figures(survey) == [1600, 1600, 1680] and watchers(survey) == []
  expect birds_at_depth(survey, 3) == 840 and birds_at_depth(survey, 2) == 760
  expect figures(Survey(meadow(moves: [(:reeds, 48)]), weather: :frost)) == [1680, 1680, 1800]
}

test "water that touches no dry land stays open in frost" {
  marsh = meadow(moves: [(:water, 44)])
  expect cover_on(marsh, :frost, 44) is none
  expect Survey(marsh, weather: :frost).total_perches() == 1560
}

test "a flood covers the land that touches two tiles of water, and follows each move" {
  survey = Survey(meadow(), weather: :flood)
  expect covered(meadow(), :flood) == [10, 23, 49, 53, 63, 66, 75, 80, 88, 93, 100, 110, 111, 112]
  expect figures(survey) == [2080, 2080, 4320] and watchers(survey) == []

  drier = Survey(meadow(moves: [(:reeds, 87)]), weather: :flood)
  expect figures(drier) == [2080, 2080, 4140] and volunteers_on(drier) == [88, 100]
}

test "oaks and the gate stay dry in a flood" {
  land = weathered(twelfth_night(:dike).current.marsh, :flood)
  expect [2, 53, 86].all(tile => land.ground[tile] == :oak)
  expect covered(Marsh.from_map("~ H ~ T ~ = ~"), :flood) == [5]
}

test "in a gale, no bird lands two steps in" {
  survey = Survey(meadow(), weather: :gale)
  expect figures(survey) == [2640, 3200, 2640] and watchers(survey) == []
  expect birds_at_depth(survey, 2) == 0
  expect Survey(meadow(moves: [(:water, 49)]), weather: :gale).birds() == 2820
}

test "in fog, pasture three steps from a roost feeds none" {
  survey = Survey(meadow(), weather: :fog)
  unused = grid.all_tiles.filter(it => survey.land.ground[it] == :pasture and survey.food[it] == 0)
  expect unused == [50, 76, 79, 106]
  expect figures(survey) == [3200, 3200, 3780] and volunteers_on(survey) == [75, 88, 100]
}
