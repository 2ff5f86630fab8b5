import ../rules/marsh { Ground }
import ../rules/sites { Site }

fn shown(tile: Tile, ground: Ground) -> List<Text> {
  var marsh = Site.meadow.first_marsh()
  now = Survey(marsh)
  marsh.ground[tile] = ground
  labels_for(now, Survey(marsh)).map(label => "{label.tile}: {label.text} {label.kind.name}")
}

test "labels show what each tile gives, or what a move would change" {
  expect shown(0, :path) == ["58: 60 perches", "69: 160 food"]
  expect shown(60, :pasture) == ["58: 60 perches", "60: +80 gain", "69: 160 food"]
  expect shown(70, :reeds) == ["58: 60 perches", "69: −80 loss"]
}
