// Marshes that several files' tests use.
import random
import ./grid { tile_count }
import ./marsh { Ground, Marsh }

// A bed with 120 perches in the middle and six tiles of 60 round that, and no pasture.
pub fn round_bed() -> Marsh {
  Marsh.from_map("""
    . . r r r
     . r r r r
    . r r r r ~
     . r r r r
    . . r r r
    """)
}

// Tiles that are drawn one by one seldom make a deep bed, so this splashes round patches about.
pub fn patchy_marsh(seed: Int) -> Marsh {
  var rng = random.new(seed)
  var marsh = Marsh.from_map("")
  for (ground, radius) in [
    (Ground.pasture, 5), (Ground.pasture, 4), (Ground.water, 4), (Ground.reeds, 5),
    (Ground.reeds, 4), (Ground.water, 2), (Ground.pasture, 2), (Ground.path, 1),
  ] {
    (center, reach) = (rng.below(tile_count), rng.between(radius / 2, radius + 1))
    for tile in grid.all_tiles {
      if grid.steps(center, tile) < reach { marsh.ground[tile] = ground }
    }
  }

  marsh
}
