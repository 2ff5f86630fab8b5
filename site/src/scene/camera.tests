import ../rules/grid
import ./space { center_of, tile_under }

test "every tile is on the screen, and is found again where it's shown" {
  (width, height) = each((1280.0, 700.0), (390.0, 620.0), (2400.0, 600.0))
  camera = Camera(width, height).looking_up(each(0.0, 1.0))
  for tile in grid.all_tiles {
    pixel = camera.project(center_of(tile).along(F64(tile) / 7.0, 0.48))
    expect 0.0 < pixel.x < width and camera.horizon() < pixel.y < height
    expect camera.ground_at(pixel) is some(spot) and tile_under(spot) == tile
  }
}

test "there's no tile in the sky, or beyond the fence" {
  expect Camera(1280.0, 700.0).ground_at(Point(640.0, 100.0)) is none
  expect tile_under(Point(7.5, 0.0)) is none
}
