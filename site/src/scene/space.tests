test "tiles are side by side on the ground just when they're one step apart" {
  for from in grid.all_tiles {
    for to in grid.all_tiles {
      apart = center_of(from).distance(center_of(to))
      expect (0.99 < apart < 1.01) == (grid.steps(from, to) == 1)
      expect from == to or apart > 0.99
    }
  }
}
