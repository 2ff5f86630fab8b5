// What the page says about the marsh.
import ./rules/grid { Tile }
import ./rules/marsh { Marsh }
import ./rules/season { Evening, Piece, Refusal, Season }
import ./rules/survey { Survey }
import ./rules/visitors { birds_per_volunteer, joined_paths, lookouts }
import ./rules/weather { Weather }
import ./scene/flight { Act }

pub const first_move = "Choose a tile below, and then a place for it in the field."

pub const caught_up = "The game has moved on in another tab, and this one has caught up."

pub const damaged_save = "Some of your saved game couldn't be read, and has been set aside."

pub table piece_name(piece: Piece) -> Str {
  :reeds   => "Reeds"
  :water   => "Water"
  :pasture => "Pasture"
  :path    => "Path"
}

pub table piece_use(piece: Piece) -> Str {
  :reeds   => "Reeds have perches once they're ringed by reeds or water. Deeper ones have more."
  :water   => "Water keeps dry land away from a roost, and doubles the food of pasture beside it."
  :pasture => "Pasture within three steps of a roost feeds 80 birds, or 160 beside water."
  :path    => "A path from the gate to the edge of a roosting bed brings volunteers, who lay more tiles."
}

pub table weather_name(weather: Weather) -> Str {
  :frost => "Frost"
  :flood => "Flood"
  :gale  => "Gale"
  :fog   => "Fog"
}

pub table weather_effect(weather: Weather) -> Str {
  :frost => "Water by dry land or the fence is ice, and ice is dry land."
  :flood => "Land beside two or more tiles of water is open water."
  :gale  => "Reeds just two steps in have no perches."
  :fog   => "Pasture feeds birds only within two steps of a roost."
}

pub table refusal(reason: Refusal) -> Str {
  :season_over   => "The season is over."
  :night         => "No tile can be laid until morning."
  :out_of_tiles  => "Today's tiles are all laid. Watch the dusk, or undo one."
  :fixed         => "The oaks and the gate stay where they are."
  :already_there => "That's there already."
}

// Says what's holding the flock back.
pub fn advice(evening: Evening) -> Text {
  (food, perches) = (evening.food, evening.perches)
  if perches == 0 {
    return "Nowhere is safe. Ring a tile of reeds with reeds or water."
  }

  if food == 0 {
    return "There's nothing to eat. Lay pasture near the golden reeds."
  }

  if food > perches {
    return "There's food for {(food - perches).with_commas()} more. Deepen the reedbed."
  }

  if perches > food {
    return "There's room for {(perches - food).with_commas()} more. Add pasture."
  }

  "Food and perches are in balance. Grow both."
}

pub fn starlings(count: Int) -> Text {
  if count == 0 { "No starlings" } else { "{count.with_commas()} starlings" }
}

pub fn describe_tile(marsh: Marsh, survey: Survey, tile: Tile) -> Text {
  match marsh.ground[tile] {
    :drained => "Drained field."
    :reeds if survey.perches[tile] == 0 => "Reeds, too near dry land to sleep in."
    :reeds =>
      "Reeds {survey.depths[tile]} steps from dry land, with {survey.perches[tile]} perches."
    :water => "Open water."
    :pasture if survey.food[tile] == 0 => "Pasture, too far from any roost."
    :pasture => "Pasture that feeds {survey.food[tile]}."
    :path if lookouts(survey).has(tile) => "A path with a view of the roost."
    :path if joined_paths(marsh).has(tile) => "A path, too far from a roost for a view."
    :path => "A path that isn't joined to the gate."
    :gate => "The gate, where visitors come in."
    :oak => "An oak, on dry land."
  }
}

// Says what laying a piece would change.
pub fn describe_move(piece: Piece, now: Evening, planned: Evening) -> Text {
  changes = [
    (planned.perches - now.perches, "perch", "perches"),
    (planned.food - now.food, "food", "food"),
    (planned.volunteers - now.volunteers, "volunteer", "volunteers"),
  ]
  var said = List<Text>()
  for (change, one, many) in changes {
    if change > 0 { said.push("+{change.with_noun(one, many)}") }
    if change < 0 { said.push("−{change.abs().with_noun(one, many)}") }
  }

  if said.is_empty() { said.push("no change yet") }
  "{piece_name(piece)} here: {said.join(", ")}."
}

pub table caption(birds: Int, act: Act) -> Str {
  0 | _         => "The sky stays empty."
  _ | :rising   => "Flocks rise from the grass."
  _ | :merging  => "They find each other."
  _ | :swirling => "One cloud turns over the marsh."
  _ | :dropping => "Down they pour, into the deepest reeds first."
}

// Compares the latest flock with the one before.
pub fn trend(evenings: [Evening]) -> Text {
  [.., before, latest] = evenings else return "That was the season's first evening."
  change = latest.birds() - before.birds()
  if change == 0 { return "That's the same as last night." }
  direction = if change > 0 { "more" } else { "fewer" }
  "That's {change.abs().with_commas()} {direction} than last night."
}

// Says who will come to help, or why nobody will.
pub fn tomorrow(season: Season) -> Text {
  if season.is_last_night() {
    return "The season is over. Its largest flock was {season.best_flock().with_commas()}."
  }

  volunteers = season.evenings.last()?.volunteers else 0
  if volunteers > 0 {
    helpers = volunteers.with_noun("volunteer", "volunteers")
    "With {helpers}, you can lay {season.tiles_today()} tiles tomorrow."
  } else if lookouts(Survey(season.latest_marsh(), weather: season.weather())).is_empty() {
    "Nobody came to watch. Lay a path from the gate to the bed, and volunteers will help."
  } else {
    "The path is ready, but it takes {birds_per_volunteer} starlings to bring a volunteer."
  }
}

pub fn goal(season: Season) -> Text {
  wanted = season.site.next_goal(season.best_flock()) else return "All three stars won"
  ordinal = ["First", "Second", "Third"][season.site.stars(season.best_flock())]
  "{ordinal} star at {wanted.with_commas()}"
}
