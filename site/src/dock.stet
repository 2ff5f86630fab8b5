// The controls below the marsh.
import icons { Icon }
import ./game
import ./rules/season { Piece, forecast }
import ./words

pub view Dock() {
  <footer class="dock">
    <p class="hint" role="status">{hint()}</p>
    <TilesLeft/>
    <div class="pieces" role="group" aria-label="Tile to lay">
      for piece in Piece.all { <PieceButton piece={piece}/> }
    </div>
    <div class="actions">
      <button class="ghost" disabled={not game.can_undo} on.click={game.take_back()}>
        <Icon name={icons.undo_2}/>"Undo"
      </button>
    </div>
  </footer>
}

fn hint() -> Text {
  tile = game.cursor else return words.piece_use(game.piece)
  there = words.describe_tile(game.season.marsh, game.survey, tile)
  planned = game.planned_marsh else return there
  "{there} {words.describe_move(game.piece, game.tonight, forecast(planned))}"
}

view TilesLeft() {
  left = game.season.tiles_left()

  <div class="tiles-left">
    <div class="pips" aria-hidden="true">
      for pip in 0..game.season.tiles_today() {
        <span class="hexagon" class.spent={pip >= left}></span>
      }
    </div>
    <p>"{left.with_noun("tile", "tiles")} until dusk"</p>
  </div>
}

view PieceButton(piece: Piece) {
  <button class="piece" aria-pressed={game.piece == piece} on.click={game.choose(piece)}>
    <span class="hexagon {piece.name}">
      match piece {
        :reeds => <Icon name={icons.wheat}/>
        :water => <Icon name={icons.droplets}/>
        :pasture => <Icon name={icons.sprout}/>
        :path => <Icon name={icons.footprints}/>
      }
    </span>
    {words.piece_name(piece)}
  </button>
}
