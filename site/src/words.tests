import ./rules/samples { played }

fn advice_for(food: Size, perches: Size) -> Text {
  advice(Evening { food, perches, volunteers: 0 })
}

test advice_for {
  0, 0     => "Nowhere is safe. Ring a tile of reeds with reeds or water."
  0, 60    => "There's nothing to eat. Lay pasture near the golden reeds."
  80, 60   => "There's food for 20 more. Deepen the reedbed."
  80, 1200 => "There's room for 1,120 more. Add pasture."
  240, 240 => "Food and perches are in balance. Grow both."
}

test "a tile that gives nothing says why" {
  marsh = played(:meadow, ["g0 =1 =87 =73 ~2"]).marsh
  expect [0, 1, 59, 73, 87].map(tile => describe_tile(marsh, Survey(marsh), tile)) == [
    "Pasture, too far from any roost.",
    "A path that isn't joined to the gate.",
    "Reeds, too near dry land to sleep in.",
    "A path, too far from a roost for a view.",
    "A path, too far from a roost for a view.",
  ]
}

test "a lookout with too small a flock brings nobody, and says why" {
  season = played(:meadow, ["=87 =73 =72 =0 =1"])
  expect describe_tile(season.marsh, Survey(season.marsh), 72) == "A path with a view of the roost."
  expect tomorrow(season) == "The path is ready, but it takes 200 starlings to bring a volunteer."
}
