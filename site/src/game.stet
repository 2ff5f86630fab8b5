// The game's state, and all that the player can do to it.
import storage
import extra/undo
import widgets/toasts
import ./rules/grid { Tile }
import ./rules/progress { Progress }
import ./rules/season { Piece, Season, forecast }
import ./rules/survey { Survey }
import ./rules/visitors { lookouts }
import ./scene/flight { Flight }
import ./scene/picture { FreshTile }
import ./words

// An evening is counted as dusk begins, so the dusk and the night only show what's already decided.
pub type Phase = day | dusk | night

live saved = storage.slot("progress", Progress(), on.outside_change: follow_other_tab())

pub live progress = @saved.value
pub live season = @progress.season else Season(:meadow)

pub var phase = Phase.day
pub var display_time = 0.0
pub var piece = Piece.reeds
pub var cursor: Tile? = none
pub var fresh: FreshTile? = none

var history = undo.History<Season>.new()

pub live survey = Survey(@season.marsh)
pub live tonight = forecast(@season.marsh)
pub live watchers: List<Tile> = lookouts(@season.marsh, @survey)[..@tonight.volunteers]
pub live flight = Flight(@survey)
pub live can_undo = @history.can_undo()

// The marsh as it would be with the chosen piece at the cursor, if it can be laid there.
pub live planned_marsh = if @cursor is some(tile) {
  @season.marsh_after(@piece, tile)
} else {
  none
}

fn save(season: Season) { @saved.change(it => it.keep(season)) }

// Neither Undo nor the display belongs to the marsh that another tab has saved.
fn follow_other_tab() {
  @history.clear()
  enter(:day)
}

pub fn choose(piece: Piece) { @piece = piece }

pub fn point_at(tile: Tile?) {
  if @phase == :day { @cursor = tile }
}

pub fn lay(tile: Tile) {
  if @phase != :day { return }
  var next = copy @season
  next.lay(@piece, tile) catch refusal {
    toasts.show(words.refusal(refusal), duration: 3s)
    return
  }

  @history.record(@season)
  save(next)
  @fresh = FreshTile { tile }
}

pub fn take_back() {
  var earlier = copy @season
  if @history.undo(edit earlier) { save(earlier) }
}

pub fn call_dusk() {
  var next = copy @season
  if not next.end_day() { return }
  save(next)
  @history.clear()
  enter(:dusk)
}

pub fn enter(phase: Phase) {
  @phase = phase
  @cursor = none
  @display_time = if phase == :night { @flight.ends } else { 0.0 }
}

pub fn pass_time(seconds: F64) {
  if @phase == :dusk {
    @display_time += seconds
    if @display_time >= @flight.ends { enter(:night) }
  }

  if @fresh is some(fresh) {
    growth = fresh.growth + seconds * 2.0
    @fresh = if growth < 1.0 { FreshTile { ..fresh, growth } } else { none }
  }
}
