// The number on each tile that has perches or food.
import ../rules/grid { Tile }
import ../rules/survey { Survey }

pub type LabelKind = perches | food | gain | loss

// A label's drop is how many lines below the middle of its tile it's drawn.
pub data Label { tile: Tile, text: Text, kind: LabelKind, drop: F64 = 0.0 }

// A tile that the planned move would change shows its changes in place of its number. It has two,
// one above the other, if it trades perches for food or food for perches.
pub fn labels_for(now: Survey, planned: Survey) -> List<Label> {
  var labels = List<Label>()
  for tile in grid.all_tiles {
    (perches, food) = (now.perches[tile], now.food[tile])
    changes = [planned.perches[tile] - perches, planned.food[tile] - food].filter(it => it != 0)
    for line, change in changes {
      drop = F64(line) - F64(changes.size - 1) / 2.0
      labels.push(
        if change > 0 {
          Label { tile, text: "+{change}", kind: :gain, drop }
        } else {
          Label { tile, text: "−{-change}", kind: :loss, drop }
        }
      )
    }

    if not changes.is_empty() { continue }
    if perches > 0 {
      labels.push(Label { tile, text: "{perches}", kind: :perches })
    }

    if food > 0 { labels.push(Label { tile, text: "{food}", kind: :food }) }
  }

  labels
}
