// The order of a winter's weather.
import random
import ./weather { Weather }

pub const winter_length = 8

// Whether each weather comes twice, and never two days running.
pub fn is_fair(order: [Weather]) -> Bool {
  claim result
    == (order.size == 8
      and (every weather: Weather { order.count(it => it == weather) == 2 })
      and every day in 1..8 { order[day - 1] != order[day] })

  if order.size != winter_length { return false }
  for day in 1..winter_length {
    if order[day - 1] == order[day] { return false }
  }

  Weather.all.all(weather => order.count(it => it == weather) == 2)
}

// Every fair order but the last winter's is as likely as any other. A third of all shuffles are
// fair.
pub fn draw_order(seed: Int, last: [Weather]) -> List<Weather> {
  claim is_fair(result) and result != last

  var rng = random.new(seed)
  var order = Weather.all.flat_map(weather => List.filled(2, weather))
  loop {
    rng.shuffle(edit order)
    if is_fair(order) and order != last { return order }
  }
}
