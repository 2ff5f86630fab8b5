// Four tiles of the path are beside the bed.
fn reserve() -> Marsh {
  Marsh.from_map("""
    g g ~ ~ ~ ~ g
     g ~ r r r ~ g
    g ~ r r r r r r
     g r r r r r r
    . . r r r r r
     . = = = = . . .
    . =
     H
    """)
}

fn volunteers_at(marsh: Marsh) -> Int { volunteers(Survey(marsh)) }

test "a lookout is a path that's near a roost, and three volunteers is the most" {
  var marsh = reserve()
  marsh.ground[19] = :water
  marsh.ground[20] = :water
  marsh.ground[46] = :water
  marsh.ground[59] = :water
  expect Survey(marsh).birds() >= 4 * birds_per_volunteer
  expect lookouts(Survey(marsh)) == [66, 67, 68, 69]
  expect volunteers_at(marsh) == 3
}

test "nobody gets past a gap in the path" {
  var marsh = reserve()
  marsh.ground[68] = :pasture
  expect volunteers_at(marsh) == 2
  marsh.ground[79] = :water
  expect volunteers_at(marsh) == 0
}

test "it takes 200 birds to bring each volunteer" {
  var marsh = reserve(), found = List<(Int, Int)>()
  for tile in [0, 1, 6] { marsh.ground[tile] = :drained }
  for tile in [13, 19, 26] {
    marsh.ground[tile] = :drained
    found.push((Survey(marsh).birds(), volunteers_at(marsh)))
  }

  expect found == [(480, 2), (320, 1), (160, 0)]
}

test "a path can leave the gate on any side, and one that loops is walked only once" {
  marsh = Marsh.from_map("""
    . . = = . . =
     . = H = . . =
    . . = = . .
    """)
  expect joined_paths(marsh).sorted() == [2, 3, 14, 16, 28, 29]

  var stub = Marsh.from_map(".\n. . H")
  first_step = each(2, 3, 14, 16, 28, 29)
  stub.ground[first_step] = :path
  expect joined_paths(stub) == [first_step]
}
