// Tells a tap, which lays a tile, from a slide or a hold, which only looks.
import ./grid { Tile }

// Times are in milliseconds.
const longest_tap = 500.0

// One finger's stay on the screen. It has the tiles that it's been on, with none for anywhere else.
pub type Touch { began: F64, visited: List<Tile?> }
  claim not @visited.is_empty()

pub fn Touch.new(tile: Tile?, time: F64) -> Touch {
  claim result.visited == [tile] and identical(result.began, time)

  Touch { began: time, visited: [tile] }
}

pub fn Touch.visit(edit self, tile: Tile?) {
  claim @visited == old @visited + [tile] and identical(@began, old @began)

  @visited.push(tile)
}

// The tile that's tapped if the finger lifts at this time.
pub fn Touch.tapped(self, time: F64) -> Tile? {
  claim every tile: Tile {
    (result == tile) == (time - @began <= 500.0 and every other in @visited { other == tile })
  }

  first = @visited[0]
  if time - @began <= longest_tap and @visited.all(tile => tile == first) { first } else { none }
}
