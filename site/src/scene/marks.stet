// Draws the marks that help with planning: the tiles' labels, the cursor, and the ring on a tile.
import browser
import ../rules/grid { Tile }
import ../rules/marsh { Piece }
import ./badges { Badge, badges_for }
import ./camera { Camera }
import ./ground { outline }
import ./labels { LabelKind }
import ./pen { Pen, add_polygon, fill_oval, fill_path, stroke_path }
import ./picture { Picture }
import ./ring { Ring, draw_ring, ring_on_tile }

const cursor_size = 0.95

table label_colors(kind: LabelKind) -> (Str, Str) {
  :perches => ("rgb(74 48 12 / 0.8)", "#ffe9b0")
  :food    => ("rgb(34 66 24 / 0.72)", "#e4f7c8")
  :gain    => ("#fffdf4", "#1c5c1c")
  :loss    => ("#a82c22", "#ffffff")
}

table cursor_color(piece: Piece) -> Str {
  :reeds   => "rgb(74 112 62 / 0.65)"
  :water   => "rgb(110 175 215 / 0.65)"
  :pasture => "rgb(150 205 90 / 0.65)"
  :path    => "rgb(240 225 185 / 0.65)"
}

pub fn draw_marks(pen: Pen, picture: Picture) {
  if picture.cursor is some(tile) {
    // A white cursor alone would be lost on rime, ice or mist.
    if picture.survey.weather is not none {
      stroke_path(pen, "rgb(28 43 58 / 0.7)", 4.5, () => {
        add_polygon(pen, outline(picture.camera, tile, size: cursor_size))
      })
    }

    draw_cursor(pen, picture.camera, tile, picture.planned_piece)
  }

  if picture.fresh is some(fresh) {
    stroke_path(pen, "rgb(255 253 244 / {1.0 - fresh.growth})", 3.0, () => {
      add_polygon(pen, outline(picture.camera, fresh.tile, size: 1.0 + 0.5 * fresh.growth))
    })
  }

  for badge in badges_for(picture.camera, picture.labels, picture.ringed_tile) {
    draw_badge(pen, badge)
  }

  if picture.ringed_tile is some(tile) { draw_tile_ring(pen, ring_on_tile(picture.camera, tile)) }
}

// By day the reeds are as bright as the ring, so it has a dark ground, as a label does.
fn draw_tile_ring(pen: Pen, ring: Ring) {
  fill_oval(pen, "#082838", ring.center, ring.reach() + 0.5, ring.reach() + 0.5)
  draw_ring(pen, ring)
}

fn draw_cursor(pen: Pen, camera: Camera, tile: Tile, piece: Piece?) {
  corners = outline(camera, tile, size: cursor_size)
  if piece is some(planned) {
    fill_path(pen, cursor_color(planned), () => add_polygon(pen, corners))
  }

  stroke_path(pen, "#fffdf4", 2.0, () => add_polygon(pen, corners))
}

fn draw_badge(pen: Pen, badge: Badge) {
  Badge { label, middle, size, width, height } = badge
  (paper, ink) = label_colors(label.kind)
  fill_path(pen, paper, () => {
    pen.round_rect(middle.x - width / 2.0, middle.y - height / 2.0, width, height, size)
  })

  pen.font = "600 {size.to_fixed(1)}px system-ui, sans-serif"
  pen.text_align = :center
  pen.fill_style = ink
  pen.fill_text(label.text, middle.x, middle.y + size * 0.36, badge.text_width())
}
