// The rules of a day: some tiles to lay, one dusk, and then the night. They're the same in both
// stretches of play, which are a season's twelve days and a winter's eight.
import ./evening { Evening, forecast }
import ./grid { Tile, tile_count }
import ./marsh { Marsh, Piece }
import ./ringed { Ringed, after_dusk }
import ./sites { Award }
import ./survey { Survey }
import ./visitors { Volunteers }
import ./weather { Weather }
import ./winter { is_fair, winter_length }

// Which stretch it is. Besides the weather, these columns are all that differs in their days.
pub table Term | days: Int     | tiles_per_day: Int | may_leave_tiles: Bool {
  twelve_days  | 12            | 5                  | false
  winter       | winter_length | 2                  | true
}

pub fn Term.award(self) -> Award {
  match self {
    :twelve_days => :star
    :winter => :snowflake
  }
}

// The outlook covers today and the next two days.
const outlook_length = 3

pub type Refusal = season_over | night | out_of_tiles | fixed | already_there

pub type Stretch {
  pub readonly term: Term,
  // Each day's weather. The twelve days have none.
  pub readonly order: List<Weather>,
  // They came on the night before the stretch began.
  pub readonly first_volunteers: Volunteers,
  // The tiles as they've been laid so far.
  pub readonly marsh: Marsh,
  pub readonly laid_today: Int = 0,
  pub readonly evenings: List<Evening> = [],
  // A night lasts until the player asks for the morning.
  pub readonly is_night: Bool = false,
  pub readonly ringed: Ringed? = none,
}
  claim if @term == :winter { is_fair(@order) } else { @order.is_empty() }
  claim keeps_the_rules(@term, @first_volunteers, @laid_today, @evenings, @is_night)

fn keeps_the_rules(
  term: Term,
  first_volunteers: Volunteers,
  laid_today: Int,
  evenings: [Evening],
  is_night: Bool,
) -> Bool {
  if not (0 <= laid_today <= tiles_after(term, first_volunteers, evenings)) { return false }
  if not is_night { return evenings.size < term.days }

  // A saved twelfth night has always opened with a count of tiles left in it. Nothing reads that.
  is_twelfth = term == :twelve_days and evenings.size == term.days
  0 < evenings.size <= term.days and (laid_today == 0 or is_twelfth)
}

// Each of last night's volunteers lays one more tile.
fn tiles_after(term: Term, first_volunteers: Volunteers, evenings: [Evening]) -> Int {
  term.tiles_per_day + (evenings.last()?.volunteers else first_volunteers)
}

// The first morning of a season.
pub fn Stretch.twelve_days(take marsh: Marsh) -> Stretch {
  Stretch { term: :twelve_days, order: [], first_volunteers: 0, marsh }
}

// The first morning of a winter that follows this night.
pub fn Stretch.winter_after(self, take order: List<Weather>) -> Stretch {
  require is_fair(order)

  Stretch { term: :winter, order, first_volunteers: @volunteers(), marsh: @marsh, ringed: @ringed }
}

// The same stretch, at the point where a save left it, or none if the rules don't allow that point.
pub fn Stretch.resumed(
  self,
  take marsh: Marsh,
  laid_today: Int,
  take evenings: List<Evening>,
  is_night: Bool,
  ringed: Ringed?,
) -> Stretch? {
  if not keeps_the_rules(@term, @first_volunteers, laid_today, evenings, is_night) { return none }
  Stretch { ..self, marsh, laid_today, evenings, is_night, ringed }
}

// A night belongs to the day that it ends.
pub fn Stretch.day(self) -> Int {
  claim 1 <= result <= if @term == :winter { 8 } else { 12 }

  @evenings.size + (if @is_night { 0 } else { 1 })
}

// No morning follows the twelfth night, or a winter's eighth.
pub fn Stretch.is_last_night(self) -> Bool {
  spec last_day = if @term == :winter { 8 } else { 12 }
  claim result == (@is_night and @day() == last_day) and result == (@evenings.size >= last_day)

  @evenings.size == @term.days
}

pub fn Stretch.weather(self) -> Weather? { @order.get(@day() - 1) }

pub fn Stretch.outlook(self) -> List<Weather> {
  claim result.size == if @term == :winter { min(3, 9 - @day()) } else { 0 }
  claim every ahead in 0..result.size { result[ahead] == @order[@day() - 1 + ahead] }
  claim result.first() == @weather()

  if @order.is_empty() { return [] }
  today = @day() - 1
  @order[today..min(today + outlook_length, @order.size)]
}

// The volunteers who came at the latest dusk.
pub fn Stretch.volunteers(self) -> Volunteers {
  @evenings.last()?.volunteers else @first_volunteers
}

// At night, this is the count for the morning.
pub fn Stretch.tiles_today(self) -> Int { tiles_after(@term, @first_volunteers, @evenings) }

pub fn Stretch.tiles_left(self) -> Int {
  spec own = if @term == :winter { 2 } else { 5 }
  spec helpers = @evenings.last()?.volunteers else @first_volunteers
  claim result >= 0 and @laid_today + result == own + helpers

  @tiles_today() - @laid_today
}

// The ringed starling, if it's night and she came with the flock.
pub fn Stretch.ringed_tonight(self) -> Ringed? {
  if @is_night and @ringed?.arrival is not none { @ringed } else { none }
}

pub fn Stretch.best_flock(self) -> Int {
  // No evening had more birds than this, and one had just this many.
  claim every evening in @evenings { evening.birds() <= result }
  claim if @evenings.is_empty() {
    result == 0
  } else {
    any evening in @evenings { evening.birds() == result }
  }

  @evenings.map(evening => evening.birds()).max() else 0
}

pub fn Stretch.total(self) -> Int {
  claim result >= 0 and result == @evenings.sum(evening => min(evening.food, evening.perches))

  @evenings.sum(evening => evening.birds())
}

// It's the same stretch, and if it's a winter, all eight days have the same weather.
spec fn carries_on(earlier: Stretch, later: Stretch) -> Bool {
  later.term == earlier.term
    and later.order == earlier.order
    and later.first_volunteers == earlier.first_volunteers
}

// Why this piece can't be laid there now, or none if it can. Ice and floods make no difference.
pub fn Stretch.refusal(self, piece: Piece, tile: Tile) -> Refusal? {
  spec there = @marsh.ground[tile]
  spec has_tile = not @is_last_night() and not @is_night and @tiles_left() > 0
  claim (result is none) == (has_tile and not there.is_fixed and there != piece.ground)

  if @is_last_night() { return :season_over }
  if @is_night { return :night }
  if @tiles_left() == 0 { return :out_of_tiles }
  if @marsh.ground[tile].is_fixed { return :fixed }
  if @marsh.ground[tile] == piece.ground { return :already_there }
  none
}

pub fn Stretch.after_move(take self, piece: Piece, tile: Tile) -> Stretch {
  proved require @refusal(piece, tile) is none
  claim result.marsh.ground[tile] == piece.ground and result.laid_today == @laid_today + 1
  claim result.evenings == @evenings and carries_on(self, result)
  claim result.is_night == @is_night and result.ringed == @ringed

  // No other tile changes, and nor does an oak or the gate.
  claim every other in 0..tile_count {
    was = @marsh.ground[other]
    if other != tile or was.is_fixed { result.marsh.ground[other] == was }
  }

  @marsh.ground[tile] = piece.ground
  @laid_today += 1
  self
}

// The marsh that a move would leave, or none if the move would be refused.
pub fn Stretch.marsh_after(self, piece: Piece, tile: Tile) -> Marsh? {
  claim (result is none) == (@refusal(piece, tile) is not none)
  claim if result is some(after) {
    after.ground == @marsh.ground.with_item_at(tile, piece.ground)
  }

  if @refusal(piece, tile) is none { @after_move(piece, tile).marsh } else { none }
}

pub fn Stretch.can_end_day(self) -> Bool {
  // Only in winter can the dusk be called with tiles unlaid.
  claim result == (not @is_night and (@tiles_left() == 0 or @term == :winter))

  not @is_night and (@tiles_left() == 0 or @term.may_leave_tiles)
}

// Counts the evening's flock, and starts the night.
pub fn Stretch.at_nightfall(take self) -> Stretch {
  proved require @can_end_day()
  claim result.evenings == @evenings + [forecast(@marsh, weather: @weather())]
  claim result.is_night and result.day() == @day() and result.laid_today == 0

  // Whatever the weather, every tile stays as it was laid.
  claim result.marsh == @marsh and carries_on(self, result)

  // The ringed starling chooses from that evening's roosts, and is in its flock if it has one.
  spec survey = Survey(old @marsh, old @weather())
  claim result.ringed == after_dusk(@ringed, survey)
  claim result.ringed_tonight() == if survey.birds() > 0 { result.ringed } else { none }

  weather = @weather()
  @ringed = after_dusk(@ringed, Survey(@marsh, weather))
  @evenings.push(forecast(@marsh, weather))
  @laid_today = 0
  @is_night = true
  self
}

pub fn Stretch.next_morning(take self) -> Stretch {
  proved require @is_night and not @is_last_night()
  claim not result.is_night and result.day() == @day() + 1 and result.laid_today == 0

  // The morning counts no evening again, and changes neither the marsh nor the tiles to lay.
  claim result.evenings == @evenings and result.marsh == @marsh and result.ringed == @ringed
  claim result.tiles_left() == @tiles_left() and carries_on(self, result)

  // It brings the weather that last night's outlook gave for tomorrow.
  claim result.weather() == @outlook().get(1)

  @is_night = false
  self
}
