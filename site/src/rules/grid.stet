// The field is a grid of hexagons. Row 0 is the farthest from the player, and each odd row sits
// half a tile to the right of the even ones.

pub const columns = 13
pub const rows = 9
pub const tile_count = columns * rows

// Tiles are numbered in reading order.
pub type Tile = Int where 0 <= it < tile_count

pub const all_tiles: List<Tile> = List.filled_by(tile_count, tile => tile)

pub fn column_of(tile: Tile) -> Int { tile % columns }

pub fn row_of(tile: Tile) -> Int { tile / columns }

// This is none beyond the fence.
pub fn tile_at(column: Int, row: Int) -> Tile? {
  if not (0 <= column < columns and 0 <= row < rows) { return none }
  row * columns + column
}

// Numbers the lines of tiles that run down and to the right.
fn diagonal_of(tile: Tile) -> Int { column_of(tile) - row_of(tile) / 2 }

// The length of the shortest walk from one tile to another.
pub fn steps(from: Tile, to: Tile) -> Int {
  claim result >= 0 and (result == 0) == (from == to)

  across = diagonal_of(to) - diagonal_of(from)
  down = row_of(to) - row_of(from)
  max(max(across.abs(), down.abs()), (across + down).abs())
}

// The length of the shortest walk that ends beyond the fence.
pub fn steps_to_outside(tile: Tile) -> Int {
  (column, row) = (column_of(tile), row_of(tile))
  min(min(column + 1, columns - column), min(row + 1, rows - row))
}

// A tile's six sides, clockwise from the one on its right.
pub type Side = Int where 0 <= it < 6

pub fn neighbor(tile: Tile, side: Side) -> Tile? {
  (across, down) = [(1, 0), (0, 1), (-1, 1), (-1, 0), (0, -1), (1, -1)][side]
  row = row_of(tile) + down
  tile_at(diagonal_of(tile) + across + row / 2, row)
}

// Whether a wanted tile is at most `range` steps from the center.
pub fn any_within(center: Tile, range: Int, is_wanted: fn(Tile) -> Bool) -> Bool {
  for tile in 0..tile_count {
    if is_wanted(tile) and steps(center, tile) <= range { return true }
  }

  false
}
