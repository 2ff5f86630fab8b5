import ./samples { patchy_marsh, round_bed }

// How many sleep in the middle of the round bed, and then on each of the six tiles round it.
fn sleepers(pastures: [Tile]) -> List<Int> {
  var marsh = round_bed()
  for tile in pastures { marsh.ground[tile] = :pasture }
  perches = settle(Survey(marsh))
  [29, 15, 16, 28, 30, 41, 42].map(tile => Int(perches.count(perch => perch.tile == tile)))
}

test "the middle of a bed fills first, and the other birds spread evenly round it" {
  expect sleepers([]) == [0, 0, 0, 0, 0, 0, 0]
  expect sleepers([26]) == [80, 0, 0, 0, 0, 0, 0]
  expect sleepers([26, 32]) == [120, 20, 20, 20, 20, 20, 20]
  expect sleepers([26, 32, 33, 13, 39, 19]) == [120, 60, 60, 60, 60, 60, 60]
}

test "in any weather, every bird has a perch of its own" {
  weather: Weather? = [none, some(Weather.frost), :flood, :gale, :fog][each(0..5)]
  survey = Survey(patchy_marsh(each(0..20)), weather)
  expect Set.of(settle(survey)).size == survey.birds()
}
