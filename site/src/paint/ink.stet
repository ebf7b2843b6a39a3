// The player's ink, and the clear belt that carries it.
import ./pen { Pen, Spot, spot }
import ../rules/belt { Belt, Stroke }
import ../rules/line { Line, Point, nearest }
import ../rules/report

const indigo = "#1b1f4b"
const vermilion = "#e0281c"
const halo = "rgb(255 250 235 / 0.85)"

// How far a label can stick out from its line.
const overhang = 60

// Each copy of these lines that shows between `left` and `right`.
fn in_view(lines: [Line], left: F64, right: F64) -> List<Line> {
  belt.copies_between(lines, nearest(left) - overhang, nearest(right) + overhang)
}

fn ends_of(drawn: Line) -> List<Spot> { [spot(drawn.left), spot(drawn.right)] }

pub fn paint(pen: Pen, inked: Belt, left: F64, right: F64, weight: F64 = 3.0) {
  copies = in_view(inked.lines(), left, right)
  for drawn in copies { pen.line(ends_of(drawn), halo, weight + 2.0) }
  for drawn in copies {
    pen.line(ends_of(drawn), if drawn.is_gentle() { indigo } else { vermilion }, weight)
  }
}

// Strokes that are only a suggestion.
pub fn pencil(pen: Pen, strokes: [Stroke], left: F64, right: F64) {
  for drawn in in_view(strokes.flat_map(stroke => stroke.lines()), left, right) {
    pen.line(ends_of(drawn), halo, 6.0)
    pen.dashes(ends_of(drawn), "#5b5148", 2.0, 5.0, 5.0)
  }
}

// Marks each line's slope, and the knots at its ends.
pub fn annotate(pen: Pen, inked: Belt, left: F64, right: F64) {
  for drawn in in_view(inked.lines(), left, right) {
    paint_slope(pen, drawn)
    for (x, y) in ends_of(drawn) {
      pen.disc(x, y, 3.6, indigo)
      pen.disc(x, y, 2.2, "#ffffff")
    }
  }
}

fn paint_slope(pen: Pen, drawn: Line) {
  // Every line but a short, gentle one gets one label, which gives that line's angle.
  claim before Pen.label(_, text) { text == report.slope_of(drawn) }
  claim Pen.label.calls.size == if drawn.is_gentle() and drawn.ink() < 30 { 0 } else { 1 }

  if drawn.is_gentle() and drawn.ink() < 30 { return }
  (x, y) = spot(drawn.middle())
  (width, color) = if drawn.is_gentle() { (22.0, indigo) } else { (48.0, vermilion) }

  // The walker comes to a steep line from the left, so its label goes on the right.
  middle = if drawn.is_gentle() { x } else { x + 30.0 }
  pen.box(middle - width / 2.0, y - 19.0, width, 13.0, color, radius: 6.5)
  pen.label(report.slope_of(drawn), middle, y - 13.0, 9.5, "#ffffff")
}

// On stage the belt shows by its sprocket holes, a glint, and the tape that joins its ends.
pub fn paint_belt(pen: Pen, left: F64, right: F64) {
  whole_belt = Line(Point { x: 0, y: 0 }, Point { x: belt.length, y: 0 })
  for lap in in_view([whole_belt], left, right) {
    pen.at(F64(lap.left.x), 0.0, () => paint_film(pen))
  }
}

fn paint_film(pen: Pen) {
  top = F64(belt.height)
  pen.shape([(60.0, 0.0), (150.0, top), (185.0, top), (95.0, 0.0)], "rgb(255 255 255 / 0.06)")
  pen.box(-4.0, 0.0, 8.0, top, "rgb(255 250 220 / 0.22)")
  pen.dashes([(0.0, 0.0), (0.0, top)], "rgb(255 255 255 / 0.7)", 0.8, 4.0, 4.0)
  for x in 6..belt.length by 20 {
    for y in [6.0, top - 24.0] {
      pen.box(F64(x), y, 7.0, 4.0, "rgb(255 255 255 / 0.3)", radius: 1.0)
    }
  }
}
