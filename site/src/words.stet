// What the page says about the marsh.
import ./rules/evening { Evening }
import ./rules/grid { Tile }
import ./rules/marsh { Marsh, Piece }
import ./rules/ringed { Arrival }
import ./rules/season { Season }
import ./rules/stretch { Refusal, Stretch }
import ./rules/survey { Survey }
import ./rules/visitors { birds_per_volunteer, joined_paths, lookouts }
import ./rules/weather { Weather, cover_on }
import ./scene/flight { Act }

pub const first_move = "Choose a tile below, and then a place for it in the field."

pub const caught_up = "The game has moved on in another tab, and this one has caught up."

pub const damaged_save = "Some of your saved game couldn't be read, and has been set aside."

pub const last_slept_here = "The ringed starling last slept here."

pub table piece_name(piece: Piece) -> Str {
  :reeds   => "Reeds"
  :water   => "Water"
  :pasture => "Pasture"
  :path    => "Path"
}

pub fn piece_use(piece: Piece, weather: Weather?) -> Str {
  match piece {
    :reeds if weather == :gale =>
      "In a gale, reeds need two rings of reeds or water round them to have perches."
    :reeds if weather == :frost =>
      "Reeds have perches once they're ringed by reeds or open water. Ice won't do."
    :reeds => "Reeds have perches once they're ringed by reeds or water. Deeper ones have more."
    :water if weather == :frost =>
      "In frost, water only stays open where it's ringed by reeds or water."
    :water if weather == :flood =>
      "Water keeps dry land away from a roost, and two tiles of it flood the land they touch."
    :water => "Water keeps dry land away from a roost, and doubles the food of pasture beside it."
    :pasture if weather == :fog =>
      "In fog, pasture within two steps of a roost feeds 80 birds, or 160 beside water."
    :pasture if weather == :frost =>
      "Pasture within three steps of a roost feeds 80 birds, and no more beside ice."
    :pasture if weather == :flood =>
      "Pasture near a roost feeds 80 birds, or 160 beside one tile of water. Two flood it."
    :pasture => "Pasture within three steps of a roost feeds 80 birds, or 160 beside water."
    :path if weather == :flood =>
      "A path from the gate to a roosting bed brings volunteers, if it's clear of the flood."
    :path if weather == :gale =>
      "In a gale, no path can come near enough to a roost to bring volunteers."
    :path =>
      "A path from the gate to the edge of a roosting bed brings volunteers, who lay more tiles."
  }
}

pub table weather_name(weather: Weather) -> Str {
  :frost => "Frost"
  :flood => "Flood"
  :gale  => "Gale"
  :fog   => "Fog"
}

pub table weather_effect(weather: Weather) -> Str {
  :frost => "Water by dry land or the fence is ice, and ice is dry land."
  :flood => "Land beside two or more tiles of water is open water."
  :gale  => "Reeds just two steps in have no perches."
  :fog   => "Pasture feeds birds only within two steps of a roost."
}

pub table refusal(reason: Refusal) -> Str {
  :season_over   => "The season is over."
  :night         => "No tile can be laid until morning."
  :out_of_tiles  => "Today's tiles are all laid. Watch the dusk, or undo one."
  :fixed         => "The oaks and the gate stay where they are."
  :already_there => "That's there already."
}

// Says what's holding the flock back.
pub fn advice(evening: Evening, weather: Weather?) -> Text {
  (food, perches) = (evening.food, evening.perches)
  if perches == 0 { return "Nowhere is safe. {first_roost(weather)}" }

  if food == 0 {
    return "There's nothing to eat. Lay pasture {first_pasture(weather)}."
  }

  if food > perches {
    return "There's food for {(food - perches).with_commas()} more. Deepen the reedbed."
  }

  if perches > food {
    return "There's room for {(perches - food).with_commas()} more. {more_pasture(weather)}"
  }

  "Food and perches are in balance. Grow both."
}

table first_roost(weather: Weather?) -> Str {
  some(:gale)  => "Ring a tile of reeds twice over."
  some(:frost) => "Ring a tile of reeds with reeds."
  else         => "Ring a tile of reeds with reeds or water."
}

table first_pasture(weather: Weather?) -> Str {
  some(:fog)   => "two steps from a roost"
  some(:flood) => "near a roost, clear of the flood"
  else         => "near the golden reeds"
}

table more_pasture(weather: Weather?) -> Str {
  some(:fog)   => "Add pasture close by."
  some(:flood) => "Add dry pasture."
  else         => "Add pasture."
}

pub fn starlings(count: Int) -> Text {
  if count == 0 { "No starlings" } else { "{count.with_commas()} starlings" }
}

// Says what the weather has done to a tile, or none if it has lost nothing.
fn describe_weathering(marsh: Marsh, survey: Survey, tile: Tile) -> Text? {
  weather = try survey.weather
  (ground, mild) = (marsh.ground[tile], Survey(marsh))
  if cover_on(marsh, weather, tile) is some(cover) {
    return match (cover, ground) {
      (:ice, _) => "Water, turned to ice by the frost."
      (_, :pasture) => "Pasture, under the flood."
      (_, :path) => "A path, under the flood."
      else => "Drained field, under the flood."
    }
  }

  (perches, food) = (survey.perches[tile], survey.food[tile])
  if perches < mild.perches[tile] {
    left = if perches == 0 { "no" } else { "only {perches}" }
    return "Reeds with {left} perches in the {weather.name}."
  }

  if food < mild.food[tile] {
    left = if food == 0 { "none" } else { "only {food}" }
    return "Pasture that feeds {left} in the {weather.name}."
  }

  if joined_paths(marsh).has(tile) and not joined_paths(survey.land).has(tile) {
    return "A path that's cut off by the {weather.name}."
  }

  if lookouts(mild).has(tile) and not lookouts(survey).has(tile) {
    return "A path with no roost in view, in the {weather.name}."
  }

  none
}

pub fn describe_tile(marsh: Marsh, survey: Survey, tile: Tile) -> Text {
  if describe_weathering(marsh, survey, tile) is some(weathering) { return weathering }
  match marsh.ground[tile] {
    :drained => "Drained field."
    :reeds if survey.perches[tile] == 0 => "Reeds, too near dry land to sleep in."
    :reeds =>
      "Reeds {survey.depths[tile]} steps from dry land, with {survey.perches[tile]} perches."
    :water => "Open water."
    :pasture if survey.food[tile] == 0 => "Pasture, too far from any roost."
    :pasture => "Pasture that feeds {survey.food[tile]}."
    :path if lookouts(survey).has(tile) => "A path with a view of the roost."
    :path if joined_paths(marsh).has(tile) => "A path, too far from a roost for a view."
    :path => "A path that isn't joined to the gate."
    :gate => "The gate, where visitors come in."
    :oak => "An oak, on dry land."
  }
}

// Says what laying a piece would change.
pub fn describe_move(piece: Piece, now: Evening, planned: Evening) -> Text {
  changes = [
    (planned.perches - now.perches, "perch", "perches"),
    (planned.food - now.food, "food", "food"),
    (planned.volunteers - now.volunteers, "volunteer", "volunteers"),
  ]
  var said = List<Text>()
  for (change, one, many) in changes {
    if change > 0 { said.push("+{change.with_noun(one, many)}") }
    if change < 0 { said.push("−{change.abs().with_noun(one, many)}") }
  }

  if said.is_empty() { said.push("no change yet") }
  "{piece_name(piece)} here: {said.join(", ")}."
}

pub table caption(birds: Int, act: Act) -> Str {
  0 | _         => "The sky stays empty."
  _ | :rising   => "Flocks rise from the grass."
  _ | :merging  => "They find each other."
  _ | :swirling => "One cloud turns over the marsh."
  _ | :dropping => "Down they pour, into the deepest reeds first."
}

pub table arrival(how: Arrival) -> Str {
  :joined => "A ringed starling has joined the flock."
  :back   => "The ringed starling is back in her old roost."
  :moved  => "The ringed starling has moved to a new roost."
}

// Compares the latest flock with the one before.
pub fn trend(evenings: [Evening]) -> Text {
  [.., before, latest] = evenings else return "That was the season's first evening."
  change = latest.birds() - before.birds()
  if change == 0 { return "That's the same as last night." }
  direction = if change > 0 { "more" } else { "fewer" }
  "That's {change.abs().with_commas()} {direction} than last night."
}

// Says who will come to help, or why nobody will.
pub fn tomorrow(stretch: Stretch) -> Text {
  if stretch.is_last_night() {
    return match stretch.term {
      :twelve_days =>
        "The season is over. Its largest flock was {stretch.best_flock().with_commas()}."
      :winter => "The winter is over. Its eight flocks came to {stretch.total().with_commas()}."
    }
  }

  (marsh, tiles) = (stretch.marsh, stretch.tiles_today())
  if stretch.volunteers() > 0 {
    helpers = stretch.volunteers().with_noun("volunteer", "volunteers")
    "With {helpers}, you can lay {tiles} tiles tomorrow."
  } else if not lookouts(Survey(marsh, weather: stretch.weather())).is_empty() {
    "The path is ready, but it takes {birds_per_volunteer} starlings to bring a volunteer."
  } else if stretch.weather() is some(weather) and not lookouts(Survey(marsh)).is_empty() {
    "Nobody came to watch in the {weather.name}. You can lay {tiles} tiles tomorrow."
  } else {
    "Nobody came to watch. Lay a path from the gate to the bed, and volunteers will help."
  }
}

// Says what the stretch that's being played has still to win.
pub fn goal(season: Season) -> Text {
  term = season.current.term
  (award, score) = (term.award(), season.score(term))
  wanted = season.site.next_goal(award, score) else return "All three {award.name}s won"
  ordinal = ["First", "Second", "Third"][season.site.awards(award, score)]
  "{ordinal} {award.name} at {wanted.with_commas()}"
}
