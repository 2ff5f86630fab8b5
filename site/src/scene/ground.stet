// Draws all that lies flat. Water is left as a hole, for the sky's reflection to show through.
import browser
import ../rules/grid { Tile }
import ../rules/marsh { Marsh }
import ./camera { Camera }
import ./pen { Pen, add_line, add_polygon, fill_oval, fill_path, stroke_path }
import ./space { Point, center_of, corner_radius, noise, scattered }

pub fn draw_ground(pen: Pen, camera: Camera, marsh: Marsh) {
  draw_farmland(pen, camera)
  for tile in grid.all_tiles { draw_plowed(pen, camera, tile) }

  fill_path(pen, "#8bb257", () => add_region(pen, camera, it => marsh.ground[it] == :pasture))

  // The wet soaks a little way into its banks.
  stroke_path(pen, "rgb(78 104 58 / 0.35)", camera.unit * 0.11, () => {
    add_region(pen, camera, it => marsh.ground[it].is_wet)
  })

  fill_path(pen, "#55704a", () => add_region(pen, camera, it => marsh.ground[it].is_wet))
  pen.global_composite_operation = :destination_out
  fill_path(pen, "black", () => add_region(pen, camera, it => marsh.ground[it] == :water))
  pen.global_composite_operation = :source_over

  stroke_path(pen, "rgb(255 250 225 / 0.16)", 1.0, () => {
    for tile in grid.all_tiles { add_polygon(pen, outline(camera, tile)) }
  })

  draw_paths(pen, camera, marsh)
  for tile in grid.all_tiles {
    if marsh.ground[tile] == :pasture { draw_grass(pen, camera, tile) }
  }
}

// A tile's corners on the screen.
pub fn outline(camera: Camera, tile: Tile, size: F64 = 1.0) -> List<Point> {
  List.filled_by(6, side => camera.project(center_of(tile).toward(corner_after(tile, side), size)))
}

fn corner_after(tile: Tile, side: Int) -> Point {
  center_of(tile).along((F64(side) + 0.5) / 6.0, corner_radius)
}

// Adds the tiles that belong to a region, with its outer corners cut round and its inner ones
// filled in, so that its edge winds like a shore.
pub fn add_region(pen: Pen, camera: Camera, belongs: fn(Tile) -> Bool) {
  for tile in grid.all_tiles {
    if not belongs(tile) { continue }
    joins = List.filled_by(6, side => { grid.neighbor(tile, side) is some(next) and belongs(next) })

    add_rounded_tile(pen, camera, tile, joins)
  }
}

fn add_rounded_tile(pen: Pen, camera: Camera, tile: Tile, joins: [Bool]) {
  center = center_of(tile)
  start = camera.project(center.along(0.0, 0.5))
  pen.move_to(start.x, start.y)
  for side in 0..6 {
    corner = camera.project(corner_after(tile, side))
    (joins_before, joins_after) = (joins[side], joins[(side + 1) % 6])
    if joins_before or joins_after { pen.line_to(corner.x, corner.y) }
    if joins_before and not joins_after {
      beyond = camera.project(center.toward(corner_after(tile, side), 1.5))
      pen.line_to(beyond.x, beyond.y)
    }

    end = camera.project(center.along(F64(side + 1) / 6.0, 0.5))
    pen.quadratic_curve_to(corner.x, corner.y, end.x, end.y)
  }

  pen.close_path()
}

fn draw_farmland(pen: Pen, camera: Camera) {
  horizon = camera.horizon()
  wash = pen.create_linear_gradient(0, horizon, 0, camera.height)
  wash.add_color_stop(0, "#b3b68c")
  wash.add_color_stop(0.2, "#939a68")
  wash.add_color_stop(1, "#66734a")
  pen.fill_style = wash
  pen.fill_rect(0, horizon, camera.width, camera.height - horizon)
  stroke_path(pen, "rgb(58 74 40 / 0.22)", 1.0, () => {
    for tuft in 0..700 {
      nearness = noise(tuft, 8)
      y = space.mix(horizon + 4.0, camera.height, nearness)
      add_tuft(pen, Point(noise(tuft, 9) * camera.width, y), camera.unit * (0.02 + 0.07 * nearness))
    }
  })
}

fn draw_plowed(pen: Pen, camera: Camera, tile: Tile) {
  soil = "hsl({34.0 + 5.0 * noise(tile, 1)} 29% {51.0 + 4.0 * noise(tile, 2)}%)"
  fill_path(pen, soil, () => add_polygon(pen, outline(camera, tile)))
  stroke_path(pen, "rgb(92 66 38 / 0.17)", camera.unit * 0.02, () => {
    for furrow in -2..=2 {
      middle = center_of(tile).along(1.0 / 6.0, F64(furrow) * 0.17)
      reach = 0.42 - 0.1 * F64(furrow.abs()) - 0.1 * noise(tile, furrow)
      (from, to) = (middle.along(5.0 / 12.0, reach), middle.along(5.0 / 12.0, -reach))
      add_line(pen, camera.project(from), camera.project(to))
    }
  })
}

fn draw_grass(pen: Pen, camera: Camera, tile: Tile) {
  scale = camera.scale_at(center_of(tile))
  stroke_path(pen, "#648f3f", scale * 0.014, () => {
    for tuft in 0..14 {
      add_tuft(pen, camera.project(scattered(tile, tuft, 14)), scale * 0.07)
    }
  })

  for flower in 0..5 {
    color = if flower % 2 == 0 { "#fdf6dc" } else { "#f3d65c" }
    fill_oval(pen, color, camera.project(scattered(tile, flower, 5)), scale * 0.018, scale * 0.014)
  }
}

pub fn add_tuft(pen: Pen, foot: Point, height: F64) {
  for lean in [-0.6, 0.0, 0.6] {
    add_line(pen, foot, foot.moved(lean * height, (lean.abs() * 0.4 - 1.0) * height))
  }
}

// A path runs from the middle of its tile to each path or gate that's beside it.
fn draw_paths(pen: Pen, camera: Camera, marsh: Marsh) {
  walkable = grid.all_tiles.filter(tile => marsh.ground[tile] is :path | :gate)
  for (color, width) in [("#97805a", 0.36), ("#e0d0a8", 0.3)] {
    for tile in walkable {
      middle = camera.project(center_of(tile))
      size = camera.scale_at(center_of(tile)) * width
      fill_oval(pen, color, middle, size * 0.6, size * 0.5)
      stroke_path(pen, color, size, () => {
        for next in walkable {
          if grid.steps(tile, next) == 1 { add_line(pen, middle, camera.project(center_of(next))) }
        }
      })
    }
  }
}
