// Lays the labels out on the screen. Each tile has a room that no other tile's overlaps, and its
// labels stay inside that.
import ../rules/grid { Tile }
import ./camera { Camera }
import ./labels { Label }
import ./ring { Ring, ring_on_tile }
import ./space { Point, center_of }

// These are in pixels.
const smallest_change = 9.0
const gap = 1.0

// These are shares of the letters' size. A font that's wider is squeezed.
const letter_width = 0.6
const least_padding = 0.3

// A label as it's drawn, which may be just its sign. Its size is that of its letters.
pub data Badge { label: Label, middle: Point, size: F64, width: F64, height: F64 }

pub fn Badge.text_width(self) -> F64 { @width - least_padding * @size }

pub fn badges_for(camera: Camera, labels: [Label], ringed_tile: Tile?) -> List<Badge> {
  ring = ringed_tile.map(tile => ring_on_tile(camera, tile))
  usual_size = (camera.unit * 0.145).clamp(9.0, 16.0)
  grid.all_tiles.flat_map(tile => {
    own = labels.filter(label => label.tile == tile)
    if own.is_empty() { return [] }
    var room = room_on(camera, tile)
    if ring is some(hers) { room.make_way_for(hers) }
    if not own[0].is_change() { return room.fit(own, usual_size) }
    numbers = room.fit(own, usual_size * 1.25)
    if numbers[0].size >= smallest_change { return numbers }
    room.fit(own.map(label => label.sign_alone()), usual_size * 1.25, is_in_a_row: true)
  })
}

// How far a tile's labels may reach from its middle.
data Room { middle: Point, left: F64, right: F64, height: F64 }

// The rooms lie like bricks, in rows, or in columns if the field is turned.
fn room_on(camera: Camera, tile: Tile) -> Room {
  middle = camera.project(center_of(tile))
  var width = camera.unit, height = camera.unit
  for side in 0..6 {
    next = camera.project(center_of(tile).along(F64(side) / 6.0, 1.0))
    is_in_same_row = side % 3 == 0
    if is_in_same_row != camera.is_turned {
      width = min(width, (next.x - middle.x).abs())
    } else {
      height = min(height, (next.y - middle.y).abs())
    }
  }

  Room { middle, left: (width - gap) / 2.0, right: (width - gap) / 2.0, height: height - gap }
}

// The ring may be on this tile, or reach over from the next.
fn Room.make_way_for(edit self, ring: Ring) {
  reach = ring.reach() + gap
  if (ring.center.y - @middle.y).abs() >= @height / 2.0 + reach { return }
  clear = (ring.center.x - @middle.x).abs() - reach
  if ring.center.x > @middle.x { @right = min(@right, clear) } else { @left = min(@left, clear) }
}

// Puts labels one above another, or else in a row, as near the middle as they'll go. They lose
// their padding before their letters shrink.
fn Room.fit(self, labels: [Label], largest: F64, is_in_a_row: Bool = false) -> List<Badge> {
  count = F64(labels.size)
  (columns, rows) = if is_in_a_row { (count, 1.0) } else { (1.0, count) }
  widest = max((@left + @right + gap) / columns - gap, 0.0)
  tallest = max((@height + gap) / rows - gap, 0.0)
  letters = letter_width * F64(labels.map(label => label.text.char_count()).max() else 0)
  size = min(largest, min(widest / (letters + least_padding), tallest / 1.1))
  (width, height) = (min(size * (letters + 0.9), widest), min(size * 1.4, tallest))

  half = (columns * (width + gap) - gap) / 2.0
  middle = @middle.moved(max(half - @left, 0.0) - max(half - @right, 0.0), 0.0)
  List.filled_by(labels.size, index => {
    place = F64(index) - (count - 1.0) / 2.0
    (right, down) = if is_in_a_row { (width + gap, 0.0) } else { (0.0, height + gap) }
    Badge {
      label: labels[index],
      middle: middle.moved(place * right, place * down),
      size,
      width,
      height,
    }
  })
}
