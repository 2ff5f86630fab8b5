// Paths bring people to watch the flock, and those who watch come back to help in the morning.
import ./grid { Tile, steps, tile_count, touches }
import ./marsh { Marsh }
import ./survey { Survey }

// How many steps from a roost a path has to come, to give a view of it.
pub const viewing_range = 2

pub const birds_per_volunteer = 200
pub const most_volunteers = 3

pub type Volunteers = Int where 0 <= it <= most_volunteers

// The tiles of path that can be walked to from the gate, nearest first.
pub fn joined_paths(marsh: Marsh) -> List<Tile> {
  claim result.all_distinct(tile => tile)

  // Each is a path that leads back to the gate, by way of those that are listed before it.
  claim every at in 0..result.size {
    marsh.ground[result[at]] == :path and any last: Tile {
      touches(last, result[at]) and (marsh.ground[last] == :gate or result[..at].has(last))
    }
  }

  // No path is left out that touches the gate, or one of these.
  claim every last: Tile {
    if marsh.ground[last] == :gate or result.has(last) { has_paths_round(marsh, result, last) }
  }

  var reached = gates_of(marsh)
  gates = reached.size
  var explored = 0
  while explored < reached.size {
    invariant is_walk_from_gates(marsh, reached, gates)

    // So once every tile has been explored, no path can have been left out.
    invariant every at in 0..explored { has_paths_round(marsh, reached, reached[at]) }

    last = reached[explored]
    for side in 0..6 {
      invariant is_walk_from_gates(marsh, reached, gates)
      invariant every tried in 0..side {
        if grid.neighbor(last, tried) is some(next) and marsh.ground[next] == :path {
          reached.has(next)
        }
      }

      next = grid.neighbor(last, side) else continue
      if marsh.ground[next] == :path and not reached.has(next) { reached.push(next) }
    }

    prove every next: Tile {
      if marsh.ground[next] == :path and touches(last, next) { reached.has(next) }
    } by {
      grid.no_neighbor_is_missed(last, next)
    }

    explored += 1
  }

  reached[gates..]
}

fn gates_of(marsh: Marsh) -> List<Tile> {
  claim result.all_distinct(tile => tile)
  claim every tile: Tile { result.has(tile) == (marsh.ground[tile] == :gate) }

  var gates = List<Tile>()
  for tile in 0..tile_count {
    if marsh.ground[tile] == :gate { gates.push(tile) }
  }

  gates
}

spec fn has_paths_round(marsh: Marsh, tiles: [Tile], center: Tile) -> Bool {
  every next: Tile {
    if marsh.ground[next] == :path and touches(center, next) { tiles.has(next) }
  }
}

// The gates come first, and then paths that each touch an earlier tile.
spec fn is_walk_from_gates(marsh: Marsh, tiles: [Tile], gates: Int) -> Bool {
  0 <= gates <= tiles.size
    and tiles.all_distinct(tile => tile)
    and (every tile: Tile { (marsh.ground[tile] == :gate) == tiles[..gates].has(tile) })
    and every at in gates..tiles.size {
      marsh.ground[tiles[at]] == :path
        and any earlier in 0..at { touches(tiles[earlier], tiles[at]) }
    }
}

// The joined paths that have a view of a roost. Each has room for one watcher.
pub fn lookouts(survey: Survey) -> List<Tile> {
  claim every tile: Tile {
    has_view = any roost in 0..tile_count { survey.perches[roost] > 0 and steps(tile, roost) <= 2 }
    result.has(tile) == (joined_paths(survey.land).has(tile) and has_view)
  }

  claim result.all_distinct(tile => tile)

  joined_paths(survey.land).filter(path => {
    grid.any_within(path, viewing_range, tile => survey.perches[tile] > 0)
  })
}

pub fn volunteers(survey: Survey) -> Volunteers {
  // A first, a second and a third come, each if there's a lookout and 200 birds for them.
  claim every count in 1..=4 {
    (result >= count)
      == (count <= 3 and lookouts(survey).size >= count and survey.birds() >= 200 * count)
  }

  min(min(lookouts(survey).size, survey.birds() / birds_per_volunteer), most_volunteers)
}

pub data Watcher { tile: Tile, is_volunteer: Bool }

// Those who stand nearest the gate are the ones who volunteer.
pub fn watchers(survey: Survey) -> List<Watcher> {
  claim result.map(watcher => watcher.tile) == lookouts(survey)
  claim result.count(watcher => watcher.is_volunteer) == volunteers(survey)

  helpers = volunteers(survey)
  var found = List<Watcher>()
  for place, tile in lookouts(survey) {
    invariant found.count(watcher => watcher.is_volunteer) == min(place, helpers)

    found.push(Watcher { tile, is_volunteer: place < helpers })
  }

  found
}
