// Draws the marks that help with planning: the tiles' labels, and the cursor.
import browser
import ../rules/grid { Tile }
import ../rules/season { Piece }
import ./camera { Camera }
import ./ground { outline }
import ./labels { Label, LabelKind }
import ./pen { Pen, add_polygon, fill_path, stroke_path }
import ./picture { Picture }
import ./space { center_of }

const cursor_size = 0.95

table label_colors(kind: LabelKind) -> (Str, Str) {
  :perches => ("rgb(74 48 12 / 0.8)", "#ffe9b0")
  :food    => ("rgb(34 66 24 / 0.72)", "#e4f7c8")
  :gain    => ("#fffdf4", "#1c5c1c")
  :loss    => ("#a82c22", "#ffffff")
}

table cursor_color(piece: Piece) -> Str {
  :reeds   => "rgb(74 112 62 / 0.65)"
  :water   => "rgb(110 175 215 / 0.65)"
  :pasture => "rgb(150 205 90 / 0.65)"
  :path    => "rgb(240 225 185 / 0.65)"
}

pub fn draw_marks(pen: Pen, picture: Picture) {
  if picture.cursor is some(tile) {
    // A white cursor alone would be lost on rime, ice or mist.
    if picture.survey.weather is not none {
      stroke_path(pen, "rgb(28 43 58 / 0.7)", 4.5, () => {
        add_polygon(pen, outline(picture.camera, tile, size: cursor_size))
      })
    }

    draw_cursor(pen, picture.camera, tile, picture.planned_piece)
  }

  if picture.fresh is some(fresh) {
    stroke_path(pen, "rgb(255 253 244 / {1.0 - fresh.growth})", 3.0, () => {
      add_polygon(pen, outline(picture.camera, fresh.tile, size: 1.0 + 0.5 * fresh.growth))
    })
  }

  for label in picture.labels { draw_label(pen, picture.camera, label) }
}

fn draw_cursor(pen: Pen, camera: Camera, tile: Tile, piece: Piece?) {
  corners = outline(camera, tile, size: cursor_size)
  if piece is some(planned) {
    fill_path(pen, cursor_color(planned), () => add_polygon(pen, corners))
  }

  stroke_path(pen, "#fffdf4", 2.0, () => add_polygon(pen, corners))
}

fn draw_label(pen: Pen, camera: Camera, label: Label) {
  size =
    (camera.unit * 0.145).clamp(9.0, 16.0) * (if label.kind is :gain | :loss { 1.25 } else { 1.0 })
  middle = camera.project(center_of(label.tile)).moved(0.0, label.drop * size * 1.4)
  width = size * (0.6 * F64(label.text.char_count()) + 0.9)
  (paper, ink) = label_colors(label.kind)
  fill_path(pen, paper, () => {
    pen.round_rect(middle.x - width / 2.0, middle.y - size * 0.7, width, size * 1.4, size)
  })

  pen.font = "600 {size.to_fixed(1)}px system-ui, sans-serif"
  pen.text_align = :center
  pen.fill_style = ink
  pen.fill_text(label.text, middle.x, middle.y + size * 0.36)
}
