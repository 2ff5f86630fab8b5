import ./marsh { Ground }
import ./samples { patchy_marsh, round_bed }

test "the shape of a bed matters as much as its area" {
  strip = Marsh.from_map("""
    .
     . r r r r r r r r r r
    . . r r r r r r r r ~
    """)
  expect Survey(round_bed()).total_perches() == 480
  expect Survey(strip).total_perches() == 0
}

test "deeper reeds have more perches, up to a limit" {
  survey = Survey(Marsh { ground: List.filled(tile_count, Ground.reeds) })
  expect survey.perches[52..58] == [0, 60, 120, 180, 180, 180]
}

test "pasture feeds more beside water, and nothing beyond three steps from a roost" {
  var marsh = round_bed()
  for tile in [26, 32, 33, 34] { marsh.ground[tile] = :pasture }
  expect Survey(marsh).food[26..35] == [80, 0, 0, 0, 0, 0, 160, 80, 0]
}

test "the flock grows with the food until the perches run out" {
  var marsh = round_bed(), flocks = List<Int>()
  for tile in [32, 33, 26, 13, 39, 19] {
    marsh.ground[tile] = :pasture
    flocks.push(Survey(marsh).birds())
  }

  expect flocks == [160, 240, 320, 400, 480, 480]
}

// The tiles that are at most so many steps away, with none for the land beyond the fence.
fn spread(center: Tile, rings: Int) -> Set<Tile?> {
  var reached = Set<Tile?>()
  reached.add(center)
  for _ in 0..rings {
    for found in copy reached {
      tile = found else continue
      for side in 0..6 { reached.add(grid.neighbor(tile, side)) }
    }
  }

  reached
}

// An oak stands in for ice here, as any bare dry land would.
fn plain_ground(marsh: Marsh, weather: Weather?, tile: Tile) -> Ground {
  around = List.filled_by(6, side => grid.neighbor(tile, side).map(near => marsh.ground[near]))
  match (weather, marsh.ground[tile]) {
    (some(:frost), :water) if around.any(it => it != :reeds and it != :water) => :oak
    (some(:flood), :drained | :pasture | :path) if around.count(it => it == :water) >= 2 => :water
    else => marsh.ground[tile]
  }
}

fn plain_perches(marsh: Marsh, weather: Weather?, tile: Tile) -> Int {
  if marsh.ground[tile] != :reeds { return 0 }
  wet_rings = [1, 2, 3].count(rings => {
    spread(tile, rings).all(it => it is some(near) and marsh.ground[near] is :reeds | :water)
  })

  if weather == :gale and wet_rings == 1 { 0 } else { 60 * wet_rings }
}

fn expect_plain_survey(laid: Marsh, weather: Weather?) {
  marsh = Marsh { ground: grid.all_tiles.map(tile => plain_ground(laid, weather, tile)) }
  perches = grid.all_tiles.map(tile => plain_perches(marsh, weather, tile))
  food = grid.all_tiles.filter(tile => marsh.ground[tile] == :pasture).map(tile => {
    reach = spread(tile, if weather == :fog { 2 } else { 3 })
    is_in_range = reach.any(it => it is some(near) and perches[near] > 0)
    is_damp = spread(tile, 1).any(it => it is some(near) and marsh.ground[near] == :water)
    if not is_in_range { 0 } else if is_damp { 160 } else { 80 }
  })

  survey = Survey(laid, weather)
  expect (survey.total_perches(), survey.total_food()) == (perches.sum(), food.sum())
}

test "in any weather, a survey agrees with one that walks from neighbor to neighbor" {
  marsh = patchy_marsh(each(0..40))
  expect_plain_survey(marsh, none)
  for weather in Weather.all { expect_plain_survey(marsh, weather) }
}
