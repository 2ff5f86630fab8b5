// Draws the marks that help with planning: the tiles' labels, the cursor, and the ring on a tile.
import browser
import ../rules/grid { Tile }
import ../rules/season { Piece }
import ./camera { Camera }
import ./ground { outline }
import ./labels { Label, LabelKind }
import ./pen { Pen, add_polygon, fill_oval, fill_path, stroke_path }
import ./picture { Picture }
import ./ring { Ring, draw_ring, ring_on_tile }
import ./space { Point, center_of }

const cursor_size = 0.95

table label_colors(kind: LabelKind) -> (Str, Str) {
  :perches => ("rgb(74 48 12 / 0.8)", "#ffe9b0")
  :food    => ("rgb(34 66 24 / 0.72)", "#e4f7c8")
  :gain    => ("#fffdf4", "#1c5c1c")
  :loss    => ("#a82c22", "#ffffff")
}

table cursor_color(piece: Piece) -> Str {
  :reeds   => "rgb(74 112 62 / 0.65)"
  :water   => "rgb(110 175 215 / 0.65)"
  :pasture => "rgb(150 205 90 / 0.65)"
  :path    => "rgb(240 225 185 / 0.65)"
}

pub fn draw_marks(pen: Pen, picture: Picture) {
  if picture.cursor is some(tile) {
    // A white cursor alone would be lost on rime, ice or mist.
    if picture.survey.weather is not none {
      stroke_path(pen, "rgb(28 43 58 / 0.7)", 4.5, () => {
        add_polygon(pen, outline(picture.camera, tile, size: cursor_size))
      })
    }

    draw_cursor(pen, picture.camera, tile, picture.planned_piece)
  }

  if picture.fresh is some(fresh) {
    stroke_path(pen, "rgb(255 253 244 / {1.0 - fresh.growth})", 3.0, () => {
      add_polygon(pen, outline(picture.camera, fresh.tile, size: 1.0 + 0.5 * fresh.growth))
    })
  }

  for label in picture.labels {
    if label.tile != picture.ringed_tile {
      draw_label(pen, label, badge_for(picture.camera, label))
    }
  }

  if picture.ringed_tile is some(tile) {
    labels = picture.labels.filter(label => label.tile == tile)
    for index, badge in badges_beside_ring(picture.camera, labels) {
      draw_label(pen, labels[index], badge)
    }

    draw_tile_ring(pen, ring_on_tile(picture.camera, tile))
  }
}

// By day the reeds are as bright as the ring, so it has a dark ground, as a label does.
fn draw_tile_ring(pen: Pen, ring: Ring) {
  fill_oval(pen, "#082838", ring.center, ring.reach() + 0.5, ring.reach() + 0.5)
  draw_ring(pen, ring)
}

fn draw_cursor(pen: Pen, camera: Camera, tile: Tile, piece: Piece?) {
  corners = outline(camera, tile, size: cursor_size)
  if piece is some(planned) {
    fill_path(pen, cursor_color(planned), () => add_polygon(pen, corners))
  }

  stroke_path(pen, "#fffdf4", 2.0, () => add_polygon(pen, corners))
}

// Where a label is drawn. Its size is that of its letters.
data Badge { middle: Point, size: F64, width: F64, height: F64 }

fn badge_for(camera: Camera, label: Label) -> Badge {
  size =
    (camera.unit * 0.145).clamp(9.0, 16.0) * (if label.kind is :gain | :loss { 1.25 } else { 1.0 })
  middle = camera.project(center_of(label.tile)).moved(0.0, label.drop * size * 1.4)
  width = size * (0.6 * F64(label.text.char_count()) + 0.9)
  Badge { middle, size, width, height: size * 1.4 }
}

// In a small window a label all but fills its tile, so the ringed tile's labels make way together.
// The ring is above them, or to their right if the field is turned.
fn badges_beside_ring(camera: Camera, labels: [Label]) -> List<Badge> {
  first = labels.first() else return []
  ring = ring_on_tile(camera, first.tile)
  badges = labels.map(label => badge_for(camera, label))
  var overlap = 0.0
  for badge in badges {
    room = if camera.is_turned {
      ring.center.x - badge.middle.x - badge.width / 2.0
    } else {
      badge.middle.y - badge.height / 2.0 - ring.center.y
    }

    overlap = max(overlap, ring.reach() + 1.0 - room)
  }

  (right, down) = if camera.is_turned { (-overlap, 0.0) } else { (0.0, overlap) }
  badges.map(badge => Badge { ..badge, middle: badge.middle.moved(right, down) })
}

fn draw_label(pen: Pen, label: Label, badge: Badge) {
  Badge { middle, size, width, height } = badge
  (paper, ink) = label_colors(label.kind)
  fill_path(pen, paper, () => {
    pen.round_rect(middle.x - width / 2.0, middle.y - height / 2.0, width, height, size)
  })

  pen.font = "600 {size.to_fixed(1)}px system-ui, sans-serif"
  pen.text_align = :center
  pen.fill_style = ink
  pen.fill_text(label.text, middle.x, middle.y + size * 0.36)
}
