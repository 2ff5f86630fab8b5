// The fields that can be restored, and the flocks to aim for on each.
import json { Json }
import ./marsh { Marsh }

// A site gives one star for each `birds_per_star` in a single flock.
pub table Site | title: Str      | birds_per_star: Int | summary: Str {
  meadow       | "Long Meadow"   | 1000                | "Open ground, and one last tuft of the old marsh."
  dike         | "Miller's Dike" | 800                 | "A drain cuts across it, and the water is free."
  oaks         | "Six Oaks"      | 700                 | "An oak holds the middle. One bed, or two?"
}

pub Site is Json

pub const most_stars = 3

pub fn Site.stars(self, birds: Int) -> Int {
  claim every star in 0..=4 {
    if birds >= 0 {
      (result >= star) == (star <= 3 and birds >= star * @birds_per_star)
    }
  }

  min(birds / @birds_per_star, most_stars)
}

// The flock that would earn another star, unless they've all been earned.
pub fn Site.next_goal(self, birds: Int) -> Int? {
  claim (result is none) == (@stars(birds) == 3)
  claim if birds >= 0 and result is some(goal) {
    @stars(goal - 1) == @stars(birds) and @stars(goal) == @stars(birds) + 1
  }

  if @stars(birds) == most_stars { return none }
  (@stars(birds) + 1) * @birds_per_star
}

pub const most_snowflakes = 3

pub table birds_per_snowflake(site: Site) -> Int {
  :meadow => 8000
  :dike   => 6500
  :oaks   => 5000
}

// The snowflakes that a winter's total earns.
pub fn Site.snowflakes(self, total: Int) -> Int {
  claim every flake in 0..=4 {
    if total >= 0 {
      (result >= flake) == (flake <= 3 and total >= flake * birds_per_snowflake(self))
    }
  }

  min(total / birds_per_snowflake(self), most_snowflakes)
}

pub fn Site.first_marsh(self) -> Marsh {
  Marsh.from_map(match self {
    :meadow => meadow_map
    :dike => dike_map
    :oaks => oaks_map
  })
}

const meadow_map = """
  . . . . . . . . . . . T .
   T . . . . . . . . . . . .
  . . . . . . . . . . . . .
   . . . . . r r . . . . . .
  . . . . . r r r . . . . .
   . . . . g ~ ~ . . . . . .
  . . . . . . . . . . . . .
   . . . . . . . . . = . . .
  . . . . . . . . . . H . .
  """

const dike_map = """
  . . T . . . . . ~ . . . .
   . . . . . . . ~ . . . . .
  . . . . . . . ~ . . . T .
   . . . . . r ~ . . . . . .
  . T . . . ~ r . . . . . .
   . . . . ~ . . . . . . . .
  . . . . ~ . . . T . . . .
   . . . ~ . . . . . . . . .
  . . . ~ . . H . . . . . .
  """

const oaks_map = """
  . . . . . . T . . . . . .
   . . . . . T T . . . . . .
  . . . . . . . . . . . . .
   . . ~ . . . . . . ~ . . .
  . . ~ r . . T . . r ~ . .
   . . . . . . . . . . . . .
  . . . . . . . . . . . . .
   T . . . . . = . . . . . T
  . . . . . . H . . . . . .
  """

// What a field can become. The first screen shows it.
pub const restored_marsh = Marsh.from_map("""
  g g g g ~ ~ ~ r r g g T g
   T g g ~ r r r r ~ ~ g g g
  g g ~ ~ r r r r r r ~ g g
   g ~ r r r r r r r r ~ g g
  g ~ ~ r r r r r r r ~ ~ g
   g ~ r r r r r r r r ~ g g
  g g ~ ~ r r r r r ~ ~ g g
   g g ~ ~ ~ ~ ~ ~ = = g g g
  g g g g ~ ~ ~ ~ g g H g g
  """)
