// What shows on the light table while a lap's land is being shaped.
import ./pen { Pen, spot }
import ./tracing { lap_color, margin, rim }
import ../rules/belt
import ../rules/feature { Feature }
import ../rules/report

const refused = "#e0281c"

// Every piece has handles at its ends, and the one that's `held` is picked out with its figures.
pub fn paint(pen: Pen, lap: Int, pieces: [Feature], held: Feature?, is_refused: Bool) {
  pen.at(margin, rim, () => {
    for piece in pieces {
      if piece.kind() != :lantern { paint_handles(pen, piece, lap_color(lap), 2.6) }
    }

    if held is some(piece) {
      paint_held(pen, piece, if is_refused { refused } else { lap_color(lap) })
    }
  })
}

fn paint_handles(pen: Pen, piece: Feature, color: Str, size: F64) {
  for (x, y) in [spot(piece.left()), spot(piece.right())] {
    pen.box(x - size, y - size, 2.0 * size, 2.0 * size, color, radius: 1.0)
    pen.box(x - size + 1.2, y - size + 1.2, 2.0 * size - 2.4, 2.0 * size - 2.4, "#ffffff")
  }
}

fn paint_held(pen: Pen, piece: Feature, color: Str) {
  (left, right) = (spot(piece.left()), spot(piece.right()))
  if piece.kind() == :lantern {
    pen.ring(left.0, left.1, 12.0, color, 2.5)
  } else {
    pen.faded(0.25, () => pen.line([left, right], color, 11.0))
    pen.line([left, right], color, 3.5)
    paint_handles(pen, piece, color, 4.4)
  }

  // The figures ride on the belt's top edge, where they hide no land, and no finger hides them.
  words = report.describe(piece)
  width = 12.0 + 4.9 * F64(words.char_count())
  x = ((left.0 + right.0) / 2.0).clamp(width / 2.0, F64(belt.length) - width / 2.0)
  pen.box(x - width / 2.0, F64(belt.height) + 1.0, width, 13.0, color, radius: 6.5)
  pen.label(words, x, F64(belt.height) + 7.0, 9.5, "#ffffff")
}
