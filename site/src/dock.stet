// The controls below the marsh.
import icons { Icon }
import ./game
import ./rules/evening { forecast }
import ./rules/marsh { Piece }
import ./welcome { SitePicker }
import ./words

// No button is replaced by another in the same spot, so a double click can't miss the display.
pub view Dock() {
  match game.phase {
    :welcome => <SitePicker/>
    :day => <footer class="dock"><DayControls/></footer>
    :dusk => <footer class="dock"><DuskControls/></footer>
    :night => <footer class="dock"><NightControls/></footer>
  }
}

view DayControls() {
  <div class="remarks">
    if game.refusal is some(reason) {
      <p class="refusal" role="alert">{words.refusal(reason)}</p>
    }
    <p class="hint" class.long={is_pointing_at_ring()} role="status">{hint()}</p>
  </div>
  <TilesLeft/>
  <div class="pieces" role="group" aria-label="Tile to lay">
    for piece in Piece.all { <PieceButton piece={piece}/> }
  </div>
  <div class="actions">
    <button class="ghost" disabled={not game.can_undo} on.click={game.take_back()}>
      <Icon name={icons.undo_2}/>"Undo"
    </button>
    <button class="primary" disabled={not game.current.can_end_day()} on.click={game.call_dusk()}>
      <Icon name={icons.sunset}/>"Watch the dusk"
    </button>
  </div>
}

view DuskControls() {
  live landed = game.flight.landed(game.display_time)
  live caption = words.caption(game.flight.birds.size, game.flight.act(game.display_time))

  <p class="hint" role="status">{@caption}</p>
  <p class="landed">
    "{@landed.with_commas()} of {game.flight.birds.size.with_commas()} have landed"
  </p>
  <div class="pieces">
    <button class="ghost" autofocus on.click={game.enter(:night)}>
      <Icon name={icons.fast_forward}/>"Skip to nightfall"
    </button>
  </div>
}

view NightControls() {
  <p class="hint" role="status">{words.tomorrow(game.current)}</p>
  <button class="ghost again" on.click={game.enter(:dusk)}>
    <Icon name={icons.rotate_ccw}/>"Watch again"
  </button>
  <div class="actions">
    if game.current.is_last_night() {
      <button class="ghost leave" on.click={game.enter(:welcome)}>
        <Icon name={icons.map}/>"Another field"
      </button>
      <button class="primary" autofocus on.click={game.call_winter()}>
        <Icon name={icons.snowflake}/>
        if game.season.winter() is none { "Stay for the winter" } else { "Another winter" }
      </button>
    } else {
      <button class="primary" autofocus on.click={game.call_morning()}>
        <Icon name={icons.sunrise}/>"Next morning"
      </button>
    }
  </div>
}

fn is_pointing_at_ring() -> Bool { game.cursor is some(tile) and game.ringed_tile == tile }

fn hint() -> Text {
  if game.cursor is none and not game.season.has_begun() { return words.first_move }
  tile = game.cursor else return words.piece_use(game.piece, game.weather)
  var there = words.describe_tile(game.marsh, game.survey, tile)
  if is_pointing_at_ring() { there.add(" {words.last_slept_here}") }
  planned = game.planned_marsh else return there
  "{there} {words.describe_move(game.piece, game.tonight, forecast(planned, game.weather))}"
}

view TilesLeft() {
  left = game.current.tiles_left()

  <div class="tiles-left">
    <div class="pips" aria-hidden="true">
      for pip in 0..game.current.tiles_today() {
        <span class="hexagon" class.spent={pip >= left}></span>
      }
    </div>
    <p>"{left.with_noun("tile", "tiles")} until dusk"</p>
  </div>
}

view PieceButton(piece: Piece) {
  <button
    class="piece"
    data-tip={words.piece_use(piece, game.weather)}
    data-tip-keys="{Int(piece) + 1}"
    aria-pressed={game.piece == piece}
    on.click={game.choose(piece)}
  >
    <span class="hexagon {piece.name}">
      match piece {
        :reeds => <Icon name={icons.wheat}/>
        :water => <Icon name={icons.droplets}/>
        :pasture => <Icon name={icons.sprout}/>
        :path => <Icon name={icons.footprints}/>
      }
    </span>
    {words.piece_name(piece)}
  </button>
}
