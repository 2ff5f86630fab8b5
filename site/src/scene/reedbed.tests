import ../rules/marsh { Ground, Marsh }
import ./space { center_of, tile_under }
import ../rules/weather { Weather }

// The test runs once with the reeds upright, and once with them bent.
fn all_reeds() -> Survey {
  weather: Weather? = each(none, some(Weather.gale))
  Survey(Marsh { ground: List.filled(grid.tile_count, Ground.reeds) }, weather)
}

test "no two perches are at the same point, even in a field that's all reeds" {
  survey = all_reeds()
  camera = Camera(1280.0, 700.0).looking_up(1.0)
  var points = Set<Text>()
  for tile in grid.all_tiles {
    for seat in 0..survey.perches[tile] {
      point = perch_point(camera, survey, Perch { tile, seat }, 0.0)
      points.add("{point.x.to_fixed(2)} {point.y.to_fixed(2)}")
    }
  }

  expect points.size == survey.total_perches()
}

// Whether a point is on the upper half of one of a clump's stems, as the wind has bent them.
fn is_on_a_stem(clump: Clump, point: Point) -> Bool {
  up = (clump.foot.y - point.y) / clump.height
  right = (point.x - clump.foot.x) / clump.height - up * clump.lean
  List.filled_by(stems_per_clump, stem => stem).any(stem => {
    share = up / -along_stem(clump.shape, stem, 1.0).y
    0.5 < share < 1.0 and (along_stem(clump.shape, stem, share).x - right).abs() < 1e-9
  })
}

test "every perch is on a reed that grows from its own tile, whatever the wind does" {
  survey = all_reeds()
  (width, height) = each((1280.0, 700.0), (390.0, 640.0))
  (camera, seconds) = (Camera(width, height).looking_up(1.0), each(0.0, 2.0))
  for tile in grid.all_tiles {
    clumps =
      List.filled_by(clumps_per_tile, index => clump_at(camera, survey, tile, index, seconds))
    for clump in clumps {
      expect camera.ground_at(clump.foot) is some(root) and tile_under(root) == tile
    }

    for seat in 0..survey.perches[tile] {
      point = perch_point(camera, survey, Perch { tile, seat }, seconds)
      expect clumps.any(clump => is_on_a_stem(clump, point))
    }
  }
}
