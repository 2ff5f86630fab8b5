// Small things that stand on a tile. Each is drawn about its foot, in units of a tile's width.
import browser
import ../rules/weather { Weather }
import ./pen { Pen, add_line, add_polygon, fill_oval, fill_path, stroke_path }
import ./space { Point, noise }

const shadow = "rgb(40 45 25 / 0.22)"

pub fn draw_oak(pen: Pen, seed: Int, seconds: F64, weather: Weather?) {
  fill_oval(pen, shadow, Point(-0.05, 0.03), 0.42, 0.13)
  stroke_path(pen, "#57412c", 0.11, () => add_line(pen, Point(0.0, 0.0), Point(0.01, -0.4)))
  leaves = if weather == :frost {
    ["#5d7a72", "#a3bdb8", "#eaf3f6"]
  } else {
    ["#3c5a35", "#50723c", "#6f8f47"]
  }

  for layer, color in leaves {
    sway = if weather == :gale {
      0.08 + F64(layer + 1) * (0.03 + 0.012 * (seconds * 5.0 + F64(seed)).sin())
    } else {
      0.008 * F64(layer) * (seconds + F64(seed)).sin()
    }

    crown = Point(0.04 * F64(layer) + sway, -0.56 - 0.06 * F64(layer))
    for bough in 0..7 {
      spot = crown.along(F64(bough) / 7.0 + noise(seed, layer), 0.21 - 0.055 * F64(layer))
      size = 0.16 + 0.06 * noise(seed, bough) - 0.03 * F64(layer)
      fill_oval(pen, color, spot, size * 1.15, size * 0.85)
    }
  }
}

pub fn draw_gate(pen: Pen) {
  stroke_path(pen, "#7a5a38", 0.028, () => {
    for height in [-0.05, -0.15, -0.25] { add_line(pen, Point(-0.28, height), Point(0.28, height)) }
    add_line(pen, Point(-0.28, -0.05), Point(0.28, -0.25))
  })

  stroke_path(pen, "#57412c", 0.06, () => {
    for side in [-0.3, 0.3] { add_line(pen, Point(side, 0.04), Point(side, -0.32)) }
  })
}

pub fn draw_sheep(pen: Pen, seed: Int, seconds: F64) {
  facing = if noise(seed, 3) < 0.5 { -1.0 } else { 1.0 }
  body = Point(0.2 * facing, -0.15)
  fill_oval(pen, shadow, body.moved(0.0, 0.1), 0.11, 0.025)
  stroke_path(pen, "#3a332e", 0.02, () => {
    for leg in [-0.05, 0.05] { add_line(pen, body.moved(leg, 0.0), body.moved(leg, 0.1)) }
  })

  fill_oval(pen, "#f6f1e2", body, 0.1, 0.066)
  nod = 0.03 * (seconds * 0.7 + F64(seed)).sin()
  fill_oval(pen, "#3a332e", body.moved(-0.11 * facing, 0.02 + nod), 0.035, 0.03)
}

// No coat here could be taken for a volunteer's orange one.
pub fn draw_watcher(pen: Pen, seed: Int) {
  draw_person(pen, ["#23706b", "#35659a", "#4a5568", "#7c4b8f"][seed % 4])
}

pub fn draw_volunteer(pen: Pen) {
  orange = "#ff6a14"
  flag = [Point(0.09, -0.68), Point(0.42, -0.57), Point(0.09, -0.46)]
  stroke_path(pen, "#fffdf4", 0.035, () => {
    add_line(pen, Point(0.07, -0.14), flag[2])
    add_polygon(pen, flag)
  })

  fill_path(pen, orange, () => add_polygon(pen, flag))
  draw_person(pen, orange)
}

fn draw_person(pen: Pen, coat: Str) {
  fill_oval(pen, shadow, Point(0.0, 0.02), 0.1, 0.03)
  stroke_path(pen, "#30323c", 0.04, () => {
    for leg in [-0.026, 0.026] { add_line(pen, Point(leg, 0.0), Point(leg, -0.14)) }
  })

  stroke_path(pen, coat, 0.115, () => add_line(pen, Point(0.0, -0.16), Point(0.0, -0.25)))
  fill_oval(pen, "#d9a680", Point(0.0, -0.345), 0.042, 0.042)
  fill_oval(pen, coat, Point(0.0, -0.375), 0.044, 0.028)
}

pub fn draw_ripples(pen: Pen, seed: Int, seconds: F64) {
  stroke_path(pen, "rgb(255 255 255 / 0.4)", 0.014, () => {
    for ripple in 0..3 {
      middle = Point((noise(seed, ripple) - 0.5) * 0.44, F64(ripple - 1) * 0.09)
      reach = 0.07 + 0.05 * (seconds * 0.9 + noise(ripple, seed) * 9.0).sin()
      add_line(pen, middle.moved(-reach, 0.0), middle.moved(reach, 0.0))
    }
  })
}

pub fn draw_swan(pen: Pen, seed: Int, seconds: F64) {
  body = Point(0.15 * (seconds * 0.12 + F64(seed)).sin(), -0.04)
  head = body.moved(0.07, -0.14)
  fill_oval(pen, "#fffdf6", body, 0.095, 0.04)
  stroke_path(pen, "#e8893a", 0.016, () => add_line(pen, head, head.moved(0.05, 0.02)))
  stroke_path(pen, "#fffdf6", 0.028, () => {
    add_line(pen, body.moved(0.08, 0.0), head)
    add_line(pen, head, head.moved(0.02, 0.004))
    add_line(pen, body, body.moved(-0.1, -0.035))
  })
}
