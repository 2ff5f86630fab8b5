// Walks outward from a tile, one ring of neighbors at a time.
fn walked_from(start: Tile) -> Map<Tile, Int> {
  var walked = Map<Tile, Int>(), queue = Deque<(Tile, Int)>()
  queue.push_back((start, 0))
  while queue.pop_front() is some((tile, length)) {
    if walked.has(tile) { continue }
    walked[tile] = length
    for side in 0..6 {
      if neighbor(tile, side) is some(next) { queue.push_back((next, length + 1)) }
    }
  }

  walked
}

fn neighbors_of(tile: Tile) -> List<Tile?> { List.filled_by(6, side => neighbor(tile, side)) }

test "odd rows sit to the right of even ones" {
  expect neighbors_of(14) == [15, 28, 27, 13, 1, 2]
  expect neighbors_of(27) == [28, 40, 39, 26, 13, 14]
  expect neighbors_of(0) == [1, 13, none, none, none, none]
}

test "steps agree with a walk from neighbor to neighbor" {
  for from in all_tiles {
    walked = walked_from(from)
    for to in all_tiles { expect walked.get(to) == steps(from, to) }

    by_the_fence = all_tiles.filter(tile => neighbors_of(tile).has(none))
    expect by_the_fence.map(tile => steps(from, tile) + 1).min() == steps_to_outside(from)
  }
}
