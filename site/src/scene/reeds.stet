// Draws the reeds. There are thousands of stems, so each shape of clump is drawn once, on a sheet,
// and copied from there.
import browser
import ./hidden { hidden_pen }
import ./pen { Pen, add_line, draw_at, prepare, stroke_path }
import ./reedbed { Clump, along_stem, clump_shapes, stems_per_clump }
import ./space { Point }

// Reeds that are safe to sleep in are golden, and the rest are green.
pub table Tone | stem: Str | leaf: Str | plume: Str {
  green        | "#7f9e55" | "#9ab865" | "#b7c97c"
  golden       | "#c79a45" | "#dcb65e" | "#f6e0a4"
  rimed_green  | "#7fa088" | "#b4cfc0" | "#eef7fa"
  rimed_golden | "#c79a45" | "#e6c884" | "#fffaf0"
}

// Each clump is in a square cell, this many pixels wide.
data SheetState { cell: F64, canvases_restored: Int }

pub type ReedSheet { pen: Pen, drawn_for: SheetState? = none }

pub fn ReedSheet.new() -> ReedSheet { ReedSheet { pen: hidden_pen() } }

// Draws the sheet for clumps that are about this many of the screen's pixels tall.
pub fn ReedSheet.fit(edit self, pixels: F64) {
  cell = pixels.ceil()
  wanted = SheetState { cell, canvases_restored: hidden.canvases_restored }
  if @drawn_for == wanted { return }
  @drawn_for = wanted

  prepare(@pen, cell * F64(clump_shapes), cell * F64(Tone.all.size), 1.0)
  for tone in Tone.all {
    for shape in 0..clump_shapes {
      foot = Point((F64(shape) + 0.5) * cell, (F64(Int(tone)) + 0.98) * cell)
      draw_at(@pen, foot, cell * 0.96, () => {
        for stem in 0..stems_per_clump { draw_stem(@pen, tone, shape, stem) }
      })
    }
  }
}

fn draw_stem(pen: Pen, tone: Tone, shape: Int, stem: Int) {
  joints = List.filled_by(8, joint => along_stem(shape, stem, F64(joint) / 7.0))
  stroke_path(pen, tone.stem, 0.024, () => {
    for joint in joints { pen.line_to(joint.x, joint.y) }
  })

  stroke_path(pen, tone.leaf, 0.02, () => {
    (low, high) = (joints[2 + stem % 2], joints[4 + stem % 2])
    add_line(pen, low, low.moved(-0.09, -0.13))
    add_line(pen, high, high.moved(0.11, -0.1))
  })

  stroke_path(pen, tone.plume, 0.05, () => add_line(pen, joints[6], joints[7].moved(0.04, 0.01)))
}

pub fn ReedSheet.draw(self, pen: Pen, clump: Clump, tone: Tone) {
  cell = @drawn_for?.cell else panic("the sheet hasn't been drawn")
  pen.save()
  pen.transform(
    clump.height,
    0,
    -clump.lean * clump.height,
    clump.height,
    clump.foot.x,
    clump.foot.y,
  )
  (left, top) = (F64(clump.shape) * cell, F64(Int(tone)) * cell)
  pen.draw_image(@pen.canvas, left, top, cell, cell, -0.5, -1, 1, 1)
  pen.restore()
}
