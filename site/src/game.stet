// The game's state, and all that the player can do to it.
import extra/undo
import widgets/toasts
import ./rules/grid { Tile }
import ./rules/season { Piece, Season, forecast }
import ./rules/survey { Survey }
import ./rules/visitors { lookouts }
import ./words

pub var season = Season(:meadow)
pub var piece = Piece.reeds

var history = undo.History<Season>.new()

pub live survey = Survey(@season.marsh)
pub live tonight = forecast(@season.marsh)
pub live watchers: List<Tile> = lookouts(@season.marsh, @survey)[..@tonight.volunteers]
pub live can_undo = @history.can_undo()

pub fn choose(piece: Piece) { @piece = piece }

pub fn lay(tile: Tile) {
  var next = @season
  next.lay(@piece, tile) catch refusal {
    toasts.show(words.refusal(refusal), duration: 3s)
    return
  }

  @history.record(@season)
  @season = next
}

pub fn take_back() {
  var earlier = @season
  if @history.undo(edit earlier) { @season = earlier }
}
