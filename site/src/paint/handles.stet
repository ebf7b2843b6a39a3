// What shows on the light table while a lap's land is being shaped.
import ./pen { Pen, spot }
import ./tracing { lap_color, margin, rim }
import ../rules/belt
import ../rules/cutting { Span }
import ../rules/piece { Piece }
import ../rules/report

const refused = "#e0281c"

// Every piece has handles at its ends, and the one that's `held` is picked out with its figures,
// as is a ravine that's being dragged.
pub fn paint(pen: Pen, lap: Int, pieces: [Piece], held: Piece?, ravine: Span?, is_refused: Bool) {
  pen.at(margin, rim, () => {
    for piece in pieces {
      if piece.kind() != :lantern { paint_handles(pen, piece, lap_color(lap), 2.6) }
    }

    color = if is_refused { refused } else { lap_color(lap) }
    if held is some(piece) { paint_held(pen, piece, color) }
    if ravine is some(span) { paint_ravine(pen, span, color) }
  })
}

fn paint_handles(pen: Pen, piece: Piece, color: Str, size: F64) {
  for (x, y) in [spot(piece.left()), spot(piece.right())] {
    pen.box(x - size, y - size, 2.0 * size, 2.0 * size, color, radius: 1.0)
    pen.box(x - size + 1.2, y - size + 1.2, 2.0 * size - 2.4, 2.0 * size - 2.4, "#ffffff")
  }
}

fn paint_held(pen: Pen, piece: Piece, color: Str) {
  (left, right) = (spot(piece.left()), spot(piece.right()))
  if piece.kind() == :lantern {
    pen.ring(left.0, left.1, 12.0, color, 2.5)
  } else {
    pen.faded(0.25, () => pen.line([left, right], color, 11.0))
    pen.line([left, right], color, 3.5)
    paint_handles(pen, piece, color, 4.4)
  }

  paint_figures(pen, report.describe(piece), (left.0 + right.0) / 2.0, color)
}

// Its sides run the whole height of the belt, since it takes the ground at any height.
fn paint_ravine(pen: Pen, span: Span, color: Str) {
  (from, to, top) = (F64(span.from), F64(span.to), F64(belt.height))
  pen.faded(0.08, () => pen.box(from, 0.0, to - from, top, color))
  for x in [from, to] { pen.dashes([(x, 0.0), (x, top)], color, 1.5, 5.0, 4.0) }
  paint_figures(pen, "Ravine {span.from}–{span.to}", (from + to) / 2.0, color)
}

// The figures ride on the belt's top edge, where they hide no land, and no finger hides them.
fn paint_figures(pen: Pen, words: Str, middle: F64, color: Str) {
  width = 12.0 + 4.9 * F64(words.char_count())
  x = middle.clamp(width / 2.0, F64(belt.length) - width / 2.0)
  pen.box(x - width / 2.0, F64(belt.height) + 1.0, width, 13.0, color, radius: 6.5)
  pen.label(words, x, F64(belt.height) + 7.0, 9.5, "#ffffff")
}
