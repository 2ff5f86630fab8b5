import ./rules/samples { idled, played, twelfth_night, wintering }
import ./rules/sites { Site }

// The page's tests look for this notice by its name.
expect damaged_save == "Some of your saved game couldn't be read, and has been set aside."

fn advice_for(food: Size, perches: Size) -> Text {
  advice(Evening { food, perches, volunteers: 0 }, none)
}

test advice_for {
  0, 0     => "Nowhere is safe. Ring a tile of reeds with reeds or water."
  0, 60    => "There's nothing to eat. Lay pasture near the golden reeds."
  80, 60   => "There's food for 20 more. Deepen the reedbed."
  80, 1200 => "There's room for 1,120 more. Add pasture."
  240, 240 => "Food and perches are in balance. Grow both."
}

test "a tile that gives nothing says why" {
  marsh = played(:meadow, ["g0 =1 =87 =73 ~2"]).current.marsh
  expect [0, 1, 59, 73, 87].map(tile => describe_tile(marsh, Survey(marsh), tile)) == [
    "Pasture, too far from any roost.",
    "A path that isn't joined to the gate.",
    "Reeds, too near dry land to sleep in.",
    "A path, too far from a roost for a view.",
    "A path, too far from a roost for a view.",
  ]
}

test "a lookout with too small a flock brings nobody, and says why" {
  season = played(:meadow, ["=87 =73 =72 =0 =1"])
  expect describe_tile(season.current.marsh, Survey(season.current.marsh), 72)
    == "A path with a view of the roost."
  expect tomorrow(season.current)
    == "The path is ready, but it takes 200 starlings to bring a volunteer."
}

fn winter_advice(food: Size, perches: Size, weather: Weather) -> Text {
  advice(Evening { food, perches, volunteers: 0 }, weather)
}

test winter_advice {
  0, 0, :gale     => "Nowhere is safe. Ring a tile of reeds twice over."
  0, 0, :frost    => "Nowhere is safe. Ring a tile of reeds with reeds."
  0, 60, :fog     => "There's nothing to eat. Lay pasture two steps from a roost."
  80, 120, :flood => "There's room for 40 more. Add dry pasture."
}

fn meadow_tile(weather: Weather, tile: Tile) -> Text {
  marsh = twelfth_night(:meadow).current.marsh
  describe_tile(marsh, Survey(marsh, weather), tile)
}

test meadow_tile {
  :frost, 48 => "Water, turned to ice by the frost."
  :frost, 49 => "Pasture that feeds only 80 in the frost."
  :frost, 46 => "Reeds with only 60 perches in the frost."
  :flood, 49 => "Pasture, under the flood."
  :flood, 88 => "A path, under the flood."
  :flood, 48 => "Open water."
  :gale, 47  => "Reeds with no perches in the gale."
  :gale, 88  => "A path with no roost in view, in the gale."
  :fog, 50   => "Pasture that feeds none in the fog."
  :fog, 49   => "Pasture that feeds 160."
}

test "just the tiles that are covered, or have lost perches or food, name the weather" {
  marsh = twelfth_night(each(Site.meadow, Site.dike, Site.oaks)).current.marsh
  mild = Survey(marsh)
  for weather in Weather.all {
    survey = Survey(marsh, weather)
    for tile in grid.all_tiles.filter(it => marsh.ground[it] != :path) {
      has_lost = survey.perches[tile] + survey.food[tile] < mild.perches[tile] + mild.food[tile]
      expect describe_tile(marsh, survey, tile).contains(weather.name)
        == (has_lost or survey.land.ground[tile] != marsh.ground[tile])
    }
  }
}

test "a dry path beyond a flooded one says what has cut it off" {
  marsh = Marsh.from_map("H = = =\n ~ ~")
  expect describe_tile(marsh, Survey(marsh, weather: :flood), 3)
    == "A path that's cut off by the flood."
}

fn after_evening_of(weather: Weather) -> Text {
  tomorrow(idled(wintering(:meadow, [weather]), 1).current)
}

test after_evening_of {
  :gale => "Nobody came to watch in the gale. You can lay 2 tiles tomorrow."
  :fog  => "With 3 volunteers, you can lay 5 tiles tomorrow."
}
