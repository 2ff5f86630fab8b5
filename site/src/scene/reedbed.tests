import ../rules/marsh { Ground, Marsh }

test "no two perches are at the same point, even in a field that's all reeds" {
  survey = Survey(Marsh { ground: List.filled(grid.tile_count, Ground.reeds) })
  camera = Camera(1280.0, 700.0).looking_up(1.0)
  var points = Set<Text>()
  for tile in grid.all_tiles {
    for seat in 0..survey.perches[tile] {
      point = perch_point(camera, survey, Perch { tile, seat }, 0.0)
      points.add("{point.x.to_fixed(2)} {point.y.to_fixed(2)}")
    }
  }

  expect points.size == survey.total_perches()
}
