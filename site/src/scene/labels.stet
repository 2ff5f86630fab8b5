// The number on each tile that has perches or food.
import ../rules/grid { Tile }
import ../rules/survey { Survey }

pub type LabelKind = perches | food | gain | loss

pub data Label { tile: Tile, text: Text, kind: LabelKind }

pub fn Label.is_change(self) -> Bool { @kind is :gain | :loss }

pub fn Label.sign_alone(self) -> Label {
  require @is_change()

  Label { ..self, text: if @kind == :gain { "+" } else { "−" } }
}

// A tile that the planned move would change shows its changes in place of its number. It has two
// if it trades perches for food or food for perches.
pub fn labels_for(now: Survey, planned: Survey) -> List<Label> {
  var labels = List<Label>()
  for tile in grid.all_tiles {
    (perches, food) = (now.perches[tile], now.food[tile])
    changes = [planned.perches[tile] - perches, planned.food[tile] - food].filter(it => it != 0)
    for change in changes {
      labels.push(
        if change > 0 {
          Label { tile, text: "+{change}", kind: :gain }
        } else {
          Label { tile, text: "−{-change}", kind: :loss }
        }
      )
    }

    if not changes.is_empty() { continue }
    if perches > 0 {
      labels.push(Label { tile, text: "{perches}", kind: :perches })
    }

    if food > 0 { labels.push(Label { tile, text: "{food}", kind: :food }) }
  }

  labels
}
