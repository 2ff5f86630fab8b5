// The fields that can be restored, and the scores to aim for on each.
import json { Json }
import ./marsh { Marsh }

pub table Site | title: Str      | birds_per_star: Int | birds_per_snowflake: Int | summary: Str {
  meadow       | "Long Meadow"   | 1000                | 8000                     | "Open ground, and one last tuft of the old marsh."
  dike         | "Miller's Dike" | 800                 | 6500                     | "A drain cuts across it, and the water is free."
  oaks         | "Six Oaks"      | 700                 | 5000                     | "An oak holds the middle. One bed, or two?"
}

pub Site is Json

// The twelve days earn stars, and a winter earns snowflakes, by the same rule.
pub type Award = star | snowflake

pub const most_awards = 3

fn Site.birds_per(self, award: Award) -> Int {
  match award {
    :star => @birds_per_star
    :snowflake => @birds_per_snowflake
  }
}

// How many of this award a score earns.
pub fn Site.awards(self, award: Award, score: Int) -> Int {
  spec goal = if award == :star { @birds_per_star } else { @birds_per_snowflake }
  claim every count in 0..=4 {
    if score >= 0 { (result >= count) == (count <= 3 and score >= count * goal) }
  }

  min(score / @birds_per(award), most_awards)
}

// The score that would earn another, unless they've all been earned.
pub fn Site.next_goal(self, award: Award, score: Int) -> Int? {
  spec earned = @awards(award, score)
  claim (result is none) == (earned == 3)
  claim if score >= 0 and result is some(goal) {
    @awards(award, goal - 1) == earned and @awards(award, goal) == earned + 1
  }

  count = @awards(award, score)
  if count == most_awards { none } else { (count + 1) * @birds_per(award) }
}

pub fn Site.first_marsh(self) -> Marsh {
  Marsh.from_map(match self {
    :meadow => meadow_map
    :dike => dike_map
    :oaks => oaks_map
  })
}

const meadow_map = """
  . . . . . . . . . . . T .
   T . . . . . . . . . . . .
  . . . . . . . . . . . . .
   . . . . . r r . . . . . .
  . . . . . r r r . . . . .
   . . . . g ~ ~ . . . . . .
  . . . . . . . . . . . . .
   . . . . . . . . . = . . .
  . . . . . . . . . . H . .
  """

const dike_map = """
  . . T . . . . . ~ . . . .
   . . . . . . . ~ . . . . .
  . . . . . . . ~ . . . T .
   . . . . . r ~ . . . . . .
  . T . . . ~ r . . . . . .
   . . . . ~ . . . . . . . .
  . . . . ~ . . . T . . . .
   . . . ~ . . . . . . . . .
  . . . ~ . . H . . . . . .
  """

const oaks_map = """
  . . . . . . T . . . . . .
   . . . . . T T . . . . . .
  . . . . . . . . . . . . .
   . . ~ . . . . . . ~ . . .
  . . ~ r . . T . . r ~ . .
   . . . . . . . . . . . . .
  . . . . . . . . . . . . .
   T . . . . . = . . . . . T
  . . . . . . H . . . . . .
  """

// What a field can become. The first screen shows it.
pub const restored_marsh = Marsh.from_map("""
  g g g g ~ ~ ~ r r g g T g
   T g g ~ r r r r ~ ~ g g g
  g g ~ ~ r r r r r r ~ g g
   g ~ r r r r r r r r ~ g g
  g ~ ~ r r r r r r r ~ ~ g
   g ~ r r r r r r r r ~ g g
  g g ~ ~ r r r r r ~ ~ g g
   g g ~ ~ ~ ~ ~ ~ = = g g g
  g g g g ~ ~ ~ ~ g g H g g
  """)
