// A winter is eight more days on a copy of a finished season's marsh. The season that it belongs to
// decides which moves are allowed.
import json { Json }
import random
import ./grid { Tile }
import ./marsh { Ground, Marsh }
import ./ringed { Ringed, after_dusk }
import ./season { Evening, forecast }
import ./survey { Survey }
import ./weather { Weather }

pub const winter_length = 8
pub const winter_tiles_per_day = 2

// The outlook covers today and the next two days.
const outlook_length = 3

// Whether each weather comes twice, and never two days running.
pub fn is_fair(order: [Weather]) -> Bool {
  claim result
    == (order.size == 8
      and (every weather: Weather { order.count(it => it == weather) == 2 })
      and every day in 1..8 { order[day - 1] != order[day] })

  if order.size != winter_length { return false }
  for day in 1..winter_length {
    if order[day - 1] == order[day] { return false }
  }

  Weather.all.all(weather => order.count(it => it == weather) == 2)
}

// Every fair order but the last winter's is as likely as any other. A third of all shuffles are
// fair.
pub fn draw_order(seed: Int, last: [Weather]) -> List<Weather> {
  claim is_fair(result) and result != last

  var rng = random.new(seed)
  var order = Weather.all.flat_map(weather => List.filled(2, weather))
  loop {
    rng.shuffle(edit order)
    if is_fair(order) and order != last { return order }
  }
}

pub type Winter {
  pub readonly order: List<Weather>,
  pub readonly marsh: Marsh,
  pub readonly laid_today: Int,
  pub readonly evenings: List<Evening>,
  pub readonly is_night: Bool,
  pub readonly ringed: Ringed? = none,
}
  claim is_fair(@order)
  claim @laid_today >= 0
  claim if @is_night {
    @laid_today == 0 and 0 < @evenings.size <= winter_length
  } else {
    @evenings.size < winter_length
  }

  // Nothing changes the weather once it's been drawn.
  claim every method { @order == old @order }

pub Winter is Json

pub fn Winter.new(take marsh: Marsh, take order: List<Weather>, ringed: Ringed?) -> Winter {
  require is_fair(order)

  Winter { order, marsh, laid_today: 0, evenings: [], is_night: false, ringed }
}

pub fn Winter.is_over(self) -> Bool {
  claim result == (@is_night and @day() == 8)

  @evenings.size == winter_length
}

pub fn Winter.day(self) -> Int {
  claim 1 <= result <= 8

  @evenings.size + (if @is_night { 0 } else { 1 })
}

pub fn Winter.weather(self) -> Weather { @order[@day() - 1] }

pub fn Winter.outlook(self) -> List<Weather> {
  claim result.size == min(3, 9 - @day())
  claim every ahead in 0..result.size { result[ahead] == @order[@day() - 1 + ahead] }
  claim result[0] == @weather()

  today = @day() - 1
  @order[today..min(today + outlook_length, winter_length)]
}

pub fn Winter.total(self) -> Int {
  claim result >= 0 and result == @evenings.sum(evening => min(evening.food, evening.perches))

  @evenings.sum(evening => evening.birds())
}

pub fn Winter.lay(edit self, ground: Ground, tile: Tile) {
  require not @is_night

  @marsh.ground[tile] = ground
  @laid_today += 1
}

pub fn Winter.end_day(edit self) {
  require not @is_night

  @ringed = after_dusk(@ringed, Survey(@marsh, weather: @weather()))
  @evenings.push(forecast(@marsh, weather: @weather()))
  @laid_today = 0
  @is_night = true
}

pub fn Winter.begin_day(edit self) {
  require not @is_over()

  @is_night = false
}
