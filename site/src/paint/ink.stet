// The player's ink, and the clear belt that carries it.
import ./pen { Pen, spot }
import ../rules/belt { Belt, Stroke }
import ../rules/line { Line }

const indigo = "#1b1f4b"
const vermilion = "#e0281c"
const halo = "rgb(255 250 235 / 0.85)"

// Draws once for each lap whose copy of the ink could show between `left` and `right`.
fn each_copy(pen: Pen, left: F64, right: F64, draw: fn()) {
  (first, last) = (lap_at(left) - 2, lap_at(right) + 2)
  for lap in first..=last { pen.at(F64(lap * belt.length), 0.0, draw) }
}

fn lap_at(x: F64) -> Int { line.nearest(x).floor_div(belt.length) }

pub fn paint(pen: Pen, inked: Belt, left: F64, right: F64, weight: F64 = 3.0) {
  lines = inked.lines()
  each_copy(pen, left, right, () => {
    for drawn in lines { pen.line(ends_of(drawn), halo, weight + 2.0) }
    for drawn in lines {
      pen.line(ends_of(drawn), if drawn.is_gentle() { indigo } else { vermilion }, weight)
    }
  })
}

fn ends_of(drawn: Line) -> List<(F64, F64)> { [spot(drawn.left), spot(drawn.right)] }

// Strokes that are only a suggestion.
pub fn pencil(pen: Pen, strokes: [Stroke], left: F64, right: F64) {
  each_copy(pen, left, right, () => {
    for stroke in strokes {
      pen.line(stroke.points.map(spot), halo, 6.0)
      pen.dashes(stroke.points.map(spot), "#5b5148", 2.0, 5.0, 5.0)
    }
  })
}

// Marks each knot, and each line's slope.
pub fn annotate(pen: Pen, inked: Belt, left: F64, right: F64) {
  each_copy(pen, left, right, () => {
    for drawn in inked.lines() { paint_slope(pen, drawn) }
    for (x, y) in inked.strokes.flat_map(stroke => stroke.points.map(spot)) {
      pen.disc(x, y, 3.6, indigo)
      pen.disc(x, y, 2.2, "#ffffff")
    }
  })
}

fn paint_slope(pen: Pen, drawn: Line) {
  if drawn.is_gentle() and drawn.ink() < 30 { return }
  (x, y) = spot(drawn.middle())
  (text, width, color) = if drawn.is_gentle() {
    ("{drawn.degrees()}°", 22.0, indigo)
  } else {
    ("{drawn.degrees()}° steep", 48.0, vermilion)
  }

  // The walker comes to a steep line from the left, so its label goes on the right.
  middle = if drawn.is_gentle() { x } else { x + 30.0 }
  pen.box(middle - width / 2.0, y - 19.0, width, 13.0, color, radius: 6.5)
  pen.label(text, middle, y - 13.0, 9.5, "#ffffff")
}

// On stage the belt shows by its sprocket holes, a glint, and the tape that joins its ends.
pub fn paint_belt(pen: Pen, left: F64, right: F64) {
  top = F64(belt.height)
  each_copy(pen, left, right, () => {
    pen.shape([(60.0, 0.0), (150.0, top), (185.0, top), (95.0, 0.0)], "rgb(255 255 255 / 0.06)")
    pen.box(-4.0, 0.0, 8.0, top, "rgb(255 250 220 / 0.22)")
    pen.dashes([(0.0, 0.0), (0.0, top)], "rgb(255 255 255 / 0.7)", 0.8, 4.0, 4.0)
    for x in 6..belt.length by 20 {
      for y in [6.0, top - 24.0] {
        pen.box(F64(x), y, 7.0, 4.0, "rgb(255 255 255 / 0.3)", radius: 1.0)
      }
    }
  })
}
