// Marshes and seasons that several files' tests use.
import json
import random
import ./grid { tile_count }
import ./marsh { Ground, Marsh, Piece }
import ./season { Season }
import ./sites { Site }
import ./weather { Weather }
import ./winter { draw_order }

// A bed with 120 perches in the middle and six tiles of 60 round that, and no pasture.
pub fn round_bed() -> Marsh {
  Marsh.from_map("""
    . . r r r
     . r r r r
    . r r r r ~
     . r r r r
    . . r r r
    """)
}

// It has 160 birds. One deep roost takes 120, which leaves 40 for the 53 that are two steps in.
pub fn thinly_filled_marsh() -> Marsh {
  var marsh = Marsh { ground: List.filled(tile_count, Ground.reeds) }
  for tile in [56, 58] { marsh.ground[tile] = :pasture }
  for tile in [61, 65] { marsh.ground[tile] = :path }
  marsh
}

// Tiles that are drawn one by one seldom make a deep bed, so this splashes round patches about.
pub fn patchy_marsh(seed: Int) -> Marsh {
  var rng = random.new(seed)
  var marsh = Marsh.from_map("")
  for (ground, radius) in [
    (Ground.pasture, 5), (Ground.pasture, 4), (Ground.water, 4), (Ground.reeds, 5),
    (Ground.reeds, 4), (Ground.water, 2), (Ground.pasture, 2), (Ground.path, 1),
  ] {
    (center, reach) = (rng.below(tile_count), rng.between(radius / 2, radius + 1))
    for tile in grid.all_tiles {
      if grid.steps(center, tile) < reach { marsh.ground[tile] = ground }
    }
  }

  marsh
}

// Plays the next day, and stops at its night. A move is a map's symbol and then a tile's number.
pub fn night_after(take season: Season, moves: Str) -> Season {
  _ = season.begin_day()
  for move in moves.split(' ') {
    piece = Piece.all.first_where(it => it.ground.symbol == Char(move[0])) else panic("no piece")
    season.lay(piece, move[1..].to_int() else panic("no tile"))
  }

  expect season.end_day()
  season
}

// Each day is a line of moves.
pub fn played(site: Site, days: [Str]) -> Season {
  var season = Season(site)
  for day in days {
    season = night_after(season, day)
    expect season.begin_day() or season.current.is_last_night()
  }

  season
}

// Its flocks are 160, 240 and then 60, once a path has been cut into the bed.
pub fn spoiled_season() -> Season {
  played(:meadow, ["r46 r60 r72 r32 r33", "=87 =73 ~34 ~47 g35", "=46 =0 =1 =2 =3 =4"])
}

// The first days of a site's recorded season.
pub fn recorded(site: Site, days: Int) -> Season {
  played(site, winning_moves(site).lines()[..days])
}

pub fn twelfth_morning(site: Site) -> Season { recorded(site, 11) }

pub fn twelfth_night(site: Site) -> Season { recorded(site, 12) }

// The first morning of a winter whose weather begins like this.
pub fn wintering(site: Site, first_days: [Weather]) -> Season {
  var season = twelfth_night(site), seed = 0
  while draw_order(seed, [])[..first_days.size] != first_days { seed += 1 }
  expect season.begin_winter(seed)
  season
}

// Lets some evenings pass with no tile laid, and stops at the last one's night.
pub fn idled(take season: Season, evenings: Int) -> Season {
  for _ in 0..evenings {
    _ = season.begin_day()
    expect season.end_day()
  }

  season
}

// The same season, as it would have been saved before any starling had a ring.
pub fn saved_without_ring(season: Season) -> Text {
  var text = json.encode(season)
  for ringed in [season.twelve_days().ringed, season.current.ringed] {
    text = text.replace(`,"ringed":` + json.encode(ringed), "")
  }

  expect not text.contains("ringed")
  text
}

pub fn without_ring(season: Season) -> Season { json.decode<Season>(saved_without_ring(season)) }

pub fn winning_moves(site: Site) -> Str {
  match site {
    :meadow => """
      r85 ~87 r86 g112 r72
      r73 r46 r61 r60 ~74
      g49 =88 ~62 r34 r47 =75
      r33 r35 r32 ~48 g63 g113
      ~9 g107 ~99 r28 ~92 r31 ~22 r43
      ~36 r7 g27 ~40 r68 r69 r70 g50
      r56 ~64 r19 r42 ~81 r29 r3 g14
      g66 r30 r20 g39 ~4 g10 r95 g80
      r41 g108 r83 g111 ~5 r18 ~15 ~96
      r71 g23 ~94 r21 ~54 g106 ~97 r55
      g76 g53 r6 g110 g79 g93 g2 r8
      ~67 r16 g37 ~98 g109 r82 r17 r84
      """
    :dike => """
      r71 r70 =95 r43 r59
      =96 r32 g94 ~84 r83
      r31 g108 =97 r72 ~85
      g98 r46 r60 r7 r45 r56
      r68 g93 r69 r35 r34 r21 r47
      ~74 r20 r57 r9 g12 r28 r42 g76
      ~23 r29 ~3 ~80 g24 r30 g88 r49
      g39 g13 r66 r48 r41 r18 ~54 ~40
      r33 ~81 r4 r67 ~73 g89 g79 ~75
      g106 r61 ~6 g1 r16 r10 ~27 r36
      r15 g26 ~14 g52 g50 r17 r55 g92
      g87 g11 r62 ~5 ~63 r19 g64 r22
      """
    :oaks => """
      r34 r47 r87 r74 g71
      r60 g32 ~59 r73 r86
      r72 r33 =85 ~45 r46
      r88 r37 r35 r42 r21 r50
      ~66 r20 =98 ~115 g70 r75
      r10 r38 g40 ~30 r89 r77 r100
      r36 ~69 r101 ~99 g116 r23 g31
      r11 r82 g7 ~90 r49 r67 g112
      ~8 ~9 r80 r22 r48 r114 r64
      g93 g16 r68 g25 r57 ~102 g12
      ~24 ~29 g17 r113 r56 g53 ~81
      g15 r76 g65 r63 r43 r62 r51
      """
  }
}
