// Draws all that stands up from the ground, from the back of the field to the front.
import browser
import ../rules/grid { Tile }
import ./camera { Camera }
import ./pen { Pen, draw_at }
import ./picture { Picture }
import ./props
import ./reedbed { Clump, clump_at, clumps_per_tile }
import ./reeds { ReedSheet, Tone }
import ./space { center_of, noise }

pub fn draw_standing(pen: Pen, sheet: ReedSheet, picture: Picture) {
  camera = picture.camera
  for tile in grid.all_tiles.sorted_by(it => camera.project(center_of(it)).y) {
    // No swan swims on ice, and no sheep grazes in a flood.
    if picture.survey.land.ground[tile] != picture.marsh.ground[tile] { continue }
    match picture.marsh.ground[tile] {
      :drained => continue
      :reeds => draw_reeds(pen, sheet, picture, tile)
      else => draw_on_tile(pen, camera, tile, () => draw_prop(pen, picture, tile))
    }
  }

  // The watchers come last, or an oak could hide one altogether.
  for watcher in picture.watchers.sorted_by(it => camera.project(center_of(it.tile)).y) {
    draw_on_tile(pen, camera, watcher.tile, () => {
      if watcher.is_volunteer {
        props.draw_volunteer(pen)
      } else {
        props.draw_watcher(pen, watcher.tile)
      }
    })
  }
}

fn draw_on_tile(pen: Pen, camera: Camera, tile: Tile, draw: fn()) {
  spot = center_of(tile)
  draw_at(pen, camera.project(spot), camera.scale_at(spot), draw)
}

table reed_tone(is_roost: Bool, is_frosty: Bool) -> Tone {
  false | false => :green
  true  | false => :golden
  false | true  => :rimed_green
  true  | true  => :rimed_golden
}

fn draw_reeds(pen: Pen, sheet: ReedSheet, picture: Picture, tile: Tile) {
  tone = reed_tone(picture.survey.perches[tile] > 0, picture.survey.weather == :frost)
  clumps = List.filled_by(clumps_per_tile, index => {
    clump_at(picture.camera, picture.survey, tile, index, picture.wind_clock)
  })

  growth = if picture.fresh is some(fresh) and fresh.tile == tile { fresh.growth } else { 1.0 }
  for clump in clumps.sorted_by(it => it.foot.y) {
    sheet.draw(pen, Clump { ..clump, height: clump.height * growth.sqrt() }, tone)
  }
}

fn draw_prop(pen: Pen, picture: Picture, tile: Tile) {
  seconds = picture.wind_clock
  match picture.marsh.ground[tile] {
    :oak => props.draw_oak(pen, tile, seconds, picture.survey.weather)
    :gate => props.draw_gate(pen)
    :pasture if noise(tile, 11) < 0.4 => props.draw_sheep(pen, tile, seconds)
    :water if noise(tile, 12) < 0.12 => props.draw_swan(pen, tile, seconds)
    :water => props.draw_ripples(pen, tile, seconds)
    else => {}
  }
}
