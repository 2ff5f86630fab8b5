// What covers each tile, and how far each one is from dry land.
import json { Json }
import ./grid { Tile, steps, steps_to_outside, tile_count }

pub table Ground | symbol: Char | is_wet: Bool | is_fixed: Bool {
  drained        | '.'          | false        | false
  reeds          | 'r'          | true         | false
  water          | '~'          | true         | false
  pasture        | 'g'          | false        | false
  path           | '='          | false        | false
  gate           | 'H'          | false        | true
  oak            | 'T'          | false        | true
}

pub Ground is Json

// The other claims go by these columns, so they wouldn't notice a slip in the table.
claim every ground: Ground { ground.is_wet == (ground is :reeds | :water) }
claim every ground: Ground { ground.is_fixed == (ground is :gate | :oak) }

// What the player can lay.
pub table Piece | ground: Ground {
  reeds         | :reeds
  water         | :water
  pasture       | :pasture
  path          | :path
}

claim every piece: Piece { piece.ground.name == piece.name }

pub type PerTile<T> = List<T> where it.size == tile_count

pub data Marsh { ground: PerTile<Ground> }
pub Marsh is Json

// Reads a map that's written in the source, with a symbol for each tile. Spaces are skipped, and
// whatever the map leaves out is drained.
pub fn Marsh.from_map(map: Str) -> Marsh {
  var ground: PerTile<Ground> = List.filled(tile_count, Ground.drained)
  for row, line in map.lines() {
    var column = 0
    for symbol in line.chars {
      if symbol == ' ' { continue }
      tile = grid.tile_at(column, row) else panic("the map is larger than the field")
      ground[tile] = Ground.all.first_where(it => it.symbol == symbol) else panic("unknown symbol")
      column += 1
    }
  }

  Marsh { ground }
}

// The number of steps to the nearest dry land. All the land beyond the fence is dry.
pub fn Marsh.depth(self, tile: Tile) -> Int {
  // No dry land is nearer than this, and some is just this far.
  claim 0 <= result <= steps_to_outside(tile)
  claim every other in 0..tile_count { @ground[other].is_wet or steps(tile, other) >= result }
  claim result == steps_to_outside(tile)
    or any other in 0..tile_count { not @ground[other].is_wet and steps(tile, other) == result }

  if not @ground[tile].is_wet { return 0 }
  var nearest = steps_to_outside(tile)
  for other in 0..tile_count {
    if not @ground[other].is_wet { nearest = min(nearest, steps(tile, other)) }
  }

  nearest
}
