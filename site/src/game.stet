// The game's state, and all that the player can do to it.
import json
import storage
import extra/undo
import widgets/dialog
import widgets/toasts
import ./rules/evening { forecast }
import ./rules/grid { Tile }
import ./rules/marsh { Piece }
import ./rules/progress { Progress, salvage }
import ./rules/season { Season }
import ./rules/sites { Site, restored_marsh }
import ./rules/stretch { Refusal }
import ./rules/survey { Survey }
import ./rules/visitors
import ./scene/flight { Flight, merge_ends }
import ./scene/picture { FreshTile }
import ./words

// An evening is counted as dusk begins, so the dusk and the night only show what's already decided.
pub type Phase = welcome | day | dusk | night

// Behind the title, the cloud swirls for a day before it lands.
const welcome_encore = 86_400.0

const save_key = "progress"

// Only a page that opens on a damaged save needs this. One that's open has a sound copy to go on
// with.
var salvaged = salvage_if_damaged()

live saved =
  storage.slot(save_key, @salvaged else Progress(), on.outside_change: follow_other_tab())

pub live progress = @saved.value
pub live season = @progress.season else Season(:meadow)
pub live current = @season.current

pub var phase = resting_phase()
pub var piece = Piece.reeds
pub var cursor: Tile? = none
pub var fresh: FreshTile? = none
pub var refusal: Refusal? = none

// A marsh is only ever shown at the time of day that a reload would open on.
tested claim if @phase != :welcome { (@phase == :day) == (resting_phase() == :day) }

var time_in_phase = 0.0
var history = undo.History<Season>.new()

pub live day = @current.day()
pub live can_undo = @history.can_undo()

pub live marsh = if @phase == :welcome { restored_marsh } else { @current.marsh }
pub live weather = if @phase == :welcome { none } else { @current.weather() }
pub live survey = Survey(@marsh, @weather)
pub live tonight = forecast(@marsh, @weather)
pub live watchers = visitors.watchers(@survey)

// By day, the tile where the ringed starling last slept.
pub live ringed_tile = if @phase == :day { @current.ringed?.tile } else { none }

live ringed_roost = if @phase == :welcome { none } else { @current.ringed_tonight()?.tile }

pub live flight = Flight(
  @survey,
  encore: if @phase == :welcome { welcome_encore } else { 0.0 },
  ringed_roost: @ringed_roost,
)

pub live display_time = match @phase {
  :welcome => merge_ends + @time_in_phase
  :day => 0.0
  :dusk => @time_in_phase
  :night => @flight.ends
}

// The marsh as it would be with the chosen piece at the cursor, if it can be laid there.
pub live planned_marsh = if @cursor is some(tile) {
  @current.marsh_after(@piece, tile)
} else {
  none
}

fn salvage_if_damaged() -> Progress? {
  text = try Storage.get(:local, save_key)
  if json.try_decode<Progress>(text) is none { salvage(text) } else { none }
}

task report_damage {
  if @salvaged is not none { toasts.show(words.damaged_save, kind: :warning) }
}

fn save(season: Season) -> Bool { save_over(copy @progress.season, season) }

// If another tab has moved on from the season that was seen, this catches up instead, and returns
// false.
fn save_over(seen: Season?, season: Season) -> Bool {
  @refusal = none
  if @saved.change(it => it.keep_if_current(seen, season)) { return true }
  follow_other_tab()
  toasts.show(words.caught_up)
  false
}

// Neither Undo nor the display belongs to the marsh that another tab has saved.
fn follow_other_tab() {
  @history.clear()
  if @phase != :welcome { resume() }
}

fn resting_phase() -> Phase {
  if @progress.season is none { :welcome } else if @current.is_night { :night } else { :day }
}

pub fn resume() { enter(resting_phase()) }

pub action start_season(site: Site) {
  skip if running

  // Another tab may save while the question is open, and the answer is only about this season.
  replaced = copy @progress.season
  if replaced is some(season) and season.has_begun() {
    if not await agrees_to_lose_marsh(season) { return }
  }

  start(site, replaced)
}

pub fn agrees_to_lose_marsh(season: Season) -> Bool {
  claim if result { dialog.confirm returned true }

  await dialog.confirm(
    "Start a new season?",
    detail: "Your marsh at {season.site.title} will be lost. Your best flocks are kept.",
    accept: "Start",
    is_destructive: true,
  )
}

pub fn start(site: Site, replaced: Season?) {
  if not save_over(replaced, Season(site)) { return }
  @history.clear()
  @piece = :reeds
  enter(:day)
}

pub fn choose(piece: Piece) { @piece = piece }

pub fn point_at(tile: Tile?) {
  if @phase == :day { @cursor = tile }
}

pub fn lay(tile: Tile) {
  if @phase != :day { return }
  var next = copy @season
  next.lay(@piece, tile) catch reason {
    refuse(reason)
    return
  }

  earlier = copy @season
  if not save(next) { return }
  @history.record(earlier)
  @fresh = FreshTile { tile }
}

action refuse(reason: Refusal) {
  restart if running

  @refusal = reason
  await sleep(3s)
  @refusal = none
}

pub fn take_back() {
  var earlier = copy @season
  if @history.undo(edit earlier) { _ = save(earlier) }
}

pub action call_dusk() {
  skip if running

  // Another tab may save while the question is open, and the answer is only about this day.
  seen = copy @season
  if not seen.current.can_end_day() { return }
  if seen.current.tiles_left() > 0 and not await agrees_to_lose_tiles(seen) { return }
  end_day(seen)
}

pub fn agrees_to_lose_tiles(season: Season) -> Bool {
  claim if result { dialog.confirm returned true }

  await dialog.confirm(
    "Watch the dusk now?",
    detail: "{season.current.tiles_left().with_noun("unlaid tile", "unlaid tiles")} will be lost.",
    accept: "Watch",
  )
}

pub fn end_day(seen: Season) {
  var next = copy seen
  if not next.end_day() { return }
  if not save_over(copy seen, next) { return }
  @history.clear()
  enter(:dusk)
}

pub fn call_morning() {
  var next = copy @season
  if next.begin_day() and save(next) { enter(:day) }
}

pub action call_winter() {
  skip if running

  seen = copy @season
  if seen.winter() is not none and not await agrees_to_lose_winter(seen) { return }
  start_winter(seen)
}

pub fn agrees_to_lose_winter(season: Season) -> Bool {
  claim if result { dialog.confirm returned true }

  await dialog.confirm(
    "Start another winter?",
    detail: "{season.site.title} will go back to its twelfth night. Your best winter total is kept.",
    accept: "Start",
    is_destructive: true,
  )
}

pub fn start_winter(seen: Season) {
  var next = copy seen
  if next.begin_winter(Random.below(1 << 30)) and save_over(copy seen, next) { enter(:day) }
}

pub fn enter(phase: Phase) {
  @phase = phase
  @cursor = none
  @refusal = none
  @time_in_phase = 0.0
}

pub fn pass_time(seconds: F64) {
  @time_in_phase += seconds
  if @phase == :dusk and @time_in_phase >= @flight.ends { enter(:night) }

  if @fresh is some(fresh) {
    growth = fresh.growth + seconds * 2.0
    @fresh = if growth < 1.0 { FreshTile { ..fresh, growth } } else { none }
  }
}
