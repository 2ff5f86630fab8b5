// The number on each tile that has perches or food.
import ../rules/grid { Tile }
import ../rules/survey { Survey }

pub type LabelKind = perches | food | gain | loss

pub data Label { tile: Tile, text: Text, kind: LabelKind }

// A tile that the planned move would change shows that change in place of its number.
pub fn labels_for(now: Survey, planned: Survey) -> List<Label> {
  grid.all_tiles.filter_map(tile => {
    changes = [planned.perches[tile] - now.perches[tile], planned.food[tile] - now.food[tile]]
    if changes.first_where(it => it > 0) is some(gain) {
      Label { tile, text: "+{gain}", kind: :gain }
    } else if changes.first_where(it => it < 0) is some(loss) {
      Label { tile, text: "−{-loss}", kind: :loss }
    } else if now.perches[tile] > 0 {
      Label { tile, text: "{now.perches[tile]}", kind: :perches }
    } else if now.food[tile] > 0 {
      Label { tile, text: "{now.food[tile]}", kind: :food }
    } else {
      none
    }
  })
}
