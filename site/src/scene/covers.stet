// Draws what the weather lays over the ground: rime and ice, or a flood.
import browser
import ../rules/grid { Tile }
import ../rules/marsh { Marsh }
import ../rules/weather { Weather, cover_on }
import ./camera { Camera }
import ./ground { add_region, add_tuft, outline }
import ./pen { Pen, add_line, add_polygon, fill_path, stroke_path }
import ./space { Point, center_of, mix, noise, scattered }

pub fn draw_covers(pen: Pen, camera: Camera, marsh: Marsh, weather: Weather?) {
  covered = grid.all_tiles.filter(tile => cover_on(marsh, weather, tile) is not none)
  if weather == :frost {
    draw_rime(pen, camera)
    draw_ice(pen, camera, covered)
  }

  if weather == :flood { draw_flood(pen, camera, marsh, covered) }
}

// This leaves the holes that are open water as they are.
fn draw_rime(pen: Pen, camera: Camera) {
  pen.global_composite_operation = :source_atop
  pen.fill_style = "rgb(232 240 250 / 0.52)"
  pen.fill_rect(0, 0, camera.width, camera.height)
  stroke_path(pen, "rgb(255 255 255 / 0.75)", 1.0, () => {
    for tuft in 0..(camera.width * camera.height / 650.0).to_int_clamped(0, 1500) {
      nearness = noise(tuft, 21)
      foot = Point(noise(tuft, 22) * camera.width, mix(camera.horizon(), camera.height, nearness))
      add_tuft(pen, foot, camera.unit * (0.02 + 0.05 * nearness))
    }
  })

  pen.global_composite_operation = :source_over
}

fn draw_ice(pen: Pen, camera: Camera, frozen: [Tile]) {
  stroke_path(pen, "#ffffff", camera.unit * 0.07, () => {
    add_region(pen, camera, it => frozen.has(it))
  })

  fill_path(pen, "#d3ecf7", () => add_region(pen, camera, it => frozen.has(it)))
  for tile in frozen {
    scale = camera.scale_at(center_of(tile))
    stroke_path(pen, "rgb(255 255 255 / 0.8)", scale * 0.035, () => {
      for (offset, reach) in [(-0.14, 0.24), (0.02, 0.14)] {
        glint = center_of(tile).moved(offset, -0.08)
        (from, to) = (glint.along(0.36, reach), glint.along(0.36, -reach))
        add_line(pen, camera.project(from), camera.project(to))
      }
    })

    stroke_path(pen, "rgb(110 160 195 / 0.6)", scale * 0.012, () => add_cracks(pen, camera, tile))
  }
}

fn add_cracks(pen: Pen, camera: Camera, tile: Tile) {
  start = scattered(tile, 0, 4)
  for crack in 0..4 {
    turns = (F64(crack) + noise(tile, crack)) / 4.0
    kink = camera.project(start.along(turns, 0.16))
    add_line(pen, camera.project(start), kink)
    add_line(pen, kink, camera.project(center_of(tile).along(turns + 0.05, 0.42)))
  }
}

// Half of a flooded tile is rubbed out, so that both it and the sky's reflection show.
fn draw_flood(pen: Pen, camera: Camera, marsh: Marsh, flooded: [Tile]) {
  pen.global_composite_operation = :source_atop
  pen.fill_style = "rgb(36 54 62 / 0.2)"
  pen.fill_rect(0, 0, camera.width, camera.height)
  pen.global_composite_operation = :destination_out
  fill_path(pen, "rgb(0 0 0 / 0.55)", () => {
    add_region(pen, camera, it => flooded.has(it) or marsh.ground[it] == :water)
  })

  pen.global_composite_operation = :source_over
  pen.save()
  pen.set_line_dash([camera.unit * 0.06, camera.unit * 0.07])
  stroke_path(pen, "rgb(228 244 252 / 0.85)", max(camera.unit * 0.018, 1.0), () => {
    for tile in flooded { add_polygon(pen, outline(camera, tile, size: 0.86)) }
  })

  pen.restore()
}
