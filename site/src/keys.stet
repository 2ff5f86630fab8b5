// Playing with the keyboard.
import widgets/shortcuts { Command, Listener }
import ./game
import ./rules/grid { column_of, row_of, tile_at, tile_count }
import ./rules/marsh { Piece }

pub type Shortcut = choose(Piece) | undo | dusk

pub const commands: List<Command<Shortcut>> = [
  Command { id: :choose(:reeds), label: "Reeds", keys: "1" },
  Command { id: :choose(:water), label: "Water", keys: "2" },
  Command { id: :choose(:pasture), label: "Pasture", keys: "3" },
  Command { id: :choose(:path), label: "Path", keys: "4" },
  Command { id: :undo, label: "Undo", keys: "mod+z" },
  Command { id: :dusk, label: "Watch the dusk", keys: "d" },
]

var listener = Listener()

pub fn press_anywhere(event: KeyEvent) {
  if game.phase != :day { return }
  shortcut = @listener.press(event, commands) else return
  match shortcut {
    :choose(piece) => game.choose(piece)
    :undo => game.take_back()
    :dusk => game.call_dusk()
  }
}

// The arrows follow the screen, so it matters whether the field is shown turned.
pub fn press_on_marsh(event: KeyEvent, is_turned: Bool) {
  if event.alt or event.ctrl or event.meta { return }
  match event.key {
    "ArrowLeft" => move_cursor(-1, 0, is_turned)
    "ArrowRight" => move_cursor(1, 0, is_turned)
    "ArrowUp" => move_cursor(0, -1, is_turned)
    "ArrowDown" => move_cursor(0, 1, is_turned)
    "Enter" | " " => if not event.repeat and game.cursor is some(tile) { game.lay(tile) }
    else => return
  }

  event.prevent_default()
}

// The first press shows the cursor, in the middle of the field.
fn move_cursor(right: Int, down: Int, is_turned: Bool) {
  from = game.cursor else return game.point_at(tile_count / 2)
  (columns, rows) = if is_turned { (down, -right) } else { (right, down) }
  game.point_at(tile_at(column_of(from) + columns, row_of(from) + rows) else from)
}
