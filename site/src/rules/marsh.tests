fn depths_along(marsh: Marsh, row: Int) -> List<Int> {
  grid.all_tiles.filter(tile => grid.row_of(tile) == row).map(tile => marsh.depth(tile))
}

test "reeds and water both keep dry land away" {
  marsh = Marsh.from_map("""
    . . ~ ~ ~
     . r r r ~
    . r r r r ~
     . r r r ~
    . . r r r
    """)
  expect depths_along(marsh, 2) == [0, 1, 2, 3, 2, 1, 0, 0, 0, 0, 0, 0, 0]
}

test "the land beyond the fence is dry" {
  flooded = Marsh { ground: List.filled(tile_count, Ground.water) }
  expect depths_along(flooded, 0).all(depth => depth == 1)
  expect depths_along(flooded, 4) == [1, 2, 3, 4, 5, 5, 5, 5, 5, 4, 3, 2, 1]
}

test "any dry tile makes an edge in the middle of a marsh" {
  var marsh = Marsh { ground: List.filled(tile_count, Ground.reeds) }
  marsh.ground[58] = each(Ground.drained, Ground.pasture, Ground.path, Ground.gate, Ground.oak)
  expect depths_along(marsh, 4) == [1, 2, 3, 3, 2, 1, 0, 1, 2, 3, 3, 2, 1]
}
