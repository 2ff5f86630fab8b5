import ../rules/marsh { Ground }
import ../rules/samples { round_bed }
import ../rules/sites { Site }

fn shown(tile: Tile, ground: Ground) -> List<Text> {
  var marsh = Site.meadow.first_marsh()
  now = Survey(marsh)
  marsh.ground[tile] = ground
  labels_for(now, Survey(marsh)).map(label => "{label.tile}: {label.text} {label.kind.name}")
}

test "labels show what each tile gives, or what a move would change" {
  expect shown(0, :path) == ["58: 60 perches", "69: 160 food"]
  expect shown(60, :pasture) == ["58: 60 perches", "60: +80 gain", "69: 160 food"]
  expect shown(70, :reeds) == ["58: 60 perches", "69: −80 loss"]
}

test "pasture laid on a roost shows the perches that it costs, as well as the food" {
  var marsh = round_bed()
  now = Survey(marsh)
  marsh.ground[28] = :pasture
  labels = labels_for(now, Survey(marsh)).filter(label => label.tile == 28)
  expect labels.map(label => label.text) == ["−60", "+80"]
}
