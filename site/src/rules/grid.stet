// The field is a grid of hexagons. Row 0 is the farthest from the player, and each odd row sits
// half a tile to the right of the even ones.

pub const columns = 13
pub const rows = 9
pub const tile_count = columns * rows

// Tiles are numbered in reading order.
pub type Tile = Int where 0 <= it < tile_count

pub const all_tiles: List<Tile> = List.filled_by(tile_count, tile => tile)

pub fn column_of(tile: Tile) -> Int { tile % columns }

pub fn row_of(tile: Tile) -> Int { tile / columns }

// This is none beyond the fence.
pub fn tile_at(column: Int, row: Int) -> Tile? {
  claim every tile: Tile {
    (result == tile) == (column_of(tile) == column and row_of(tile) == row)
  }

  if not (0 <= column < columns and 0 <= row < rows) { return none }
  row * columns + column
}

// Whether two tiles share a side, going only by how the rows are laid out.
pub spec fn touches(tile: Tile, other: Tile) -> Bool {
  across = (half_tiles_across(other) - half_tiles_across(tile)).abs()
  down = (row_of(other) - row_of(tile)).abs()
  (across == 2 and down == 0) or (across == 1 and down == 1)
}

spec fn half_tiles_across(tile: Tile) -> Int { 2 * column_of(tile) + row_of(tile) % 2 }

pub spec fn touches_fence(tile: Tile) -> Bool {
  column_of(tile) == 0
    or column_of(tile) == columns - 1
    or row_of(tile) == 0
    or row_of(tile) == rows - 1
}

// Numbers the lines of tiles that run down and to the right.
fn diagonal_of(tile: Tile) -> Int { column_of(tile) - row_of(tile) / 2 }

// The length of the shortest walk from one tile to another.
pub fn steps(from: Tile, to: Tile) -> Int {
  claim result >= 0 and (result == 0) == (from == to)
  claim (result == 1) == touches(from, to)

  across = diagonal_of(to) - diagonal_of(from)
  down = row_of(to) - row_of(from)
  max(max(across.abs(), down.abs()), (across + down).abs())
}

// The length of the shortest walk that ends beyond the fence.
pub fn steps_to_outside(tile: Tile) -> Int {
  // It's one more than the walk to the nearest tile by the fence.
  claim every edge: Tile {
    if touches_fence(edge) { result <= steps(tile, edge) + 1 }
  }

  claim any edge: Tile { touches_fence(edge) and result == steps(tile, edge) + 1 }

  (column, row) = (column_of(tile), row_of(tile))
  min(min(column + 1, columns - column), min(row + 1, rows - row))
}

// A tile's six sides, clockwise from the one on its right.
pub type Side = Int where 0 <= it < 6

pub fn neighbor(tile: Tile, side: Side) -> Tile? {
  claim if result is some(next) { touches(tile, next) } else { touches_fence(tile) }

  (across, down) = [(1, 0), (0, 1), (-1, 1), (-1, 0), (0, -1), (1, -1)][side]
  row = row_of(tile) + down
  tile_at(diagonal_of(tile) + across + row / 2, row)
}

// Whether a wanted tile is at most `range` steps from the center.
pub fn any_within(center: Tile, range: Int, is_wanted: fn(Tile) -> Bool) -> Bool {
  for tile in 0..tile_count {
    if is_wanted(tile) and steps(center, tile) <= range { return true }
  }

  false
}

pub proof fn no_neighbor_is_missed(tile: Tile, other: Tile) {
  claim touches(tile, other) == any side in 0..6 { neighbor(tile, side) == other }
}

// Whether a walk of at most this many steps, each to a tile that touches the last, joins two tiles.
pub spec fn can_walk(from: Tile, to: Tile, length: Int) -> Bool {
  if length <= 0 { return length == 0 and from == to }
  from == to or any next: Tile { touches(from, next) and can_walk(next, to, length - 1) }
}

pub proof fn steps_is_the_shortest_walk(from: Tile, to: Tile, length: Int) {
  claim can_walk(from, to, length) == (steps(from, to) <= length)

  if length > 0 and from != to {
    some_step_gets_nearer(from, to)
    prove every next: Tile {
      can_walk(next, to, length - 1) == (steps(next, to) <= length - 1)
    } by {
      steps_is_the_shortest_walk(next, to, length - 1)
    }

    prove every next: Tile {
      if touches(from, next) { steps(from, to) <= steps(next, to) + 1 }
    }
  }
}

proof fn some_step_gets_nearer(from: Tile, to: Tile) {
  require from != to
  claim any next: Tile { touches(from, next) and steps(next, to) < steps(from, to) }

  next = step_toward(from, to)
  prove touches(from, next) and steps(next, to) < steps(from, to)
}

// Where the fence is in the way, it takes the other step into the next row.
spec fn step_toward(from: Tile, to: Tile) -> Tile {
  is_rightward = half_tiles_across(to) > half_tiles_across(from)
  down = (row_of(to) - row_of(from)).clamp(-1, 1)
  across = if down == 0 {
    if is_rightward { 1 } else { -1 }
  } else {
    row_of(from) % 2 - (if is_rightward { 0 } else { 1 })
  }

  (row_of(from) + down) * columns + (column_of(from) + across).clamp(0, columns - 1)
}
