// Paths bring people to watch the flock, and those who watch come back to help in the morning.
import ./grid { Tile }
import ./marsh { Marsh }
import ./survey { Survey }

// How many steps from a roost a path has to come, to give a view of it.
pub const viewing_range = 2

pub const birds_per_volunteer = 200
pub const most_volunteers = 3

pub type Volunteers = Int where 0 <= it <= most_volunteers

// The tiles of path that can be walked to from the gate, nearest first.
pub fn joined_paths(marsh: Marsh) -> List<Tile> {
  var reached = grid.all_tiles.filter(tile => marsh.ground[tile] == :gate)
  var explored = 0
  while explored < reached.size {
    for side in 0..6 {
      next = grid.neighbor(reached[explored], side) else continue
      if marsh.ground[next] == :path and not reached.has(next) { reached.push(next) }
    }

    explored += 1
  }

  reached.filter(tile => marsh.ground[tile] == :path)
}

// The joined paths that have a view of a roost. Each has room for one watcher.
pub fn lookouts(marsh: Marsh, survey: Survey) -> List<Tile> {
  joined_paths(marsh).filter(path => {
    grid.any_within(path, viewing_range, tile => survey.perches[tile] > 0)
  })
}

pub fn volunteers(marsh: Marsh, survey: Survey) -> Volunteers {
  min(min(lookouts(marsh, survey).size, survey.birds() / birds_per_volunteer), most_volunteers)
}
