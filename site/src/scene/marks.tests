import ./space { tile_under }

test "in any window, the ring is on its tile, and clear of one label or two" {
  (width, height) = each(
    (320.0, 365.0),
    (320.0, 403.0),
    (360.0, 475.0),
    (568.0, 215.0),
    (667.0, 290.0),
    (740.0, 260.0),
    (704.0, 800.0),
    (960.0, 470.0),
    (1920.0, 1100.0),
  )
  camera = Camera(width, height)
  for tile in grid.all_tiles {
    ring = ring_on_tile(camera, tile)
    expect camera.ground_at(ring.center) is some(spot) and tile_under(spot) == tile

    loss = Label { tile, text: "−180", kind: :loss, drop: -0.5 }
    gain = Label { tile, text: "+80", kind: :gain, drop: 0.5 }
    badges = badges_beside_ring(camera, [Label { tile, text: "180", kind: :perches }])
      + badges_beside_ring(camera, [loss, gain])
    expect badges.size == 3
    for badge in badges {
      across = (badge.middle.x - ring.center.x).abs() - badge.width / 2.0
      down = (badge.middle.y - ring.center.y).abs() - badge.height / 2.0
      expect max(across, down) > ring.reach()
    }
  }
}
