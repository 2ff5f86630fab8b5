import ../rules/marsh { Ground, Piece }
import ../rules/samples { patchy_marsh, round_bed }
import ../rules/sites { Site }

fn shown(tile: Tile, ground: Ground) -> List<Text> {
  var marsh = Site.meadow.first_marsh()
  now = Survey(marsh)
  marsh.ground[tile] = ground
  labels_for(now, Survey(marsh)).map(label => "{label.tile}: {label.text} {label.kind.name}")
}

test "labels show what each tile gives, or what a move would change" {
  expect shown(0, :path) == ["58: 60 perches", "69: 160 food"]
  expect shown(60, :pasture) == ["58: 60 perches", "60: +80 gain", "69: 160 food"]
  expect shown(70, :reeds) == ["58: 60 perches", "69: −80 loss"]
}

test "pasture laid on a roost shows the perches that it costs, as well as the food" {
  var marsh = round_bed()
  now = Survey(marsh)
  marsh.ground[28] = :pasture
  labels = labels_for(now, Survey(marsh)).filter(label => label.tile == 28)
  expect labels.map(label => label.text) == ["−60", "+80"]
}

fn total(labels: [Label], kind: LabelKind) -> Int {
  labels.filter(label => label.kind == kind).sum(label => {
    label.text.replace("−", "-").to_int() else panic("a label isn't a number")
  })
}

test "the labels of any move add up to all that it changes" (seed: u8, tile: Tile, piece: Piece) {
  var marsh = patchy_marsh(seed)
  now = Survey(marsh)
  marsh.ground[tile] = piece.ground
  planned = Survey(marsh)
  labels = labels_for(now, planned)
  expect total(labels, :gain) + total(labels, :loss)
    == planned.total_food() + planned.total_perches() - now.total_food() - now.total_perches()
}
