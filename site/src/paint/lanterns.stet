// The paper lanterns that the walker lights as he passes.
import ./pen { Pen, spot }
import ../rules/belt
import ../rules/journey { Journey }
import ../rules/landscape { Landscape }

// A lantern is lit once he has walked as far as `reached`, if his path goes by it.
pub fn paint_all(pen: Pen, land: Landscape, walked: Journey, reached: F64) {
  for lantern in land.lanterns {
    (x, y) = spot(lantern)
    pen.line([(x, F64(belt.height)), (x, y)], "rgb(60 40 40 / 0.3)", 0.6)
    paint(pen, x, y, is_lit: x <= reached and walked.lights(lantern))
  }
}

pub fn paint(pen: Pen, x: F64, y: F64, is_lit: Bool) {
  if is_lit { pen.glow(x, y, 24.0, 0.85) }
  pen.box(x - 2.5, y - 7.5, 5.0, 15.0, "#5a3626", radius: 1.0)
  pen.disc(x, y, 6.4, "#5a3626")
  pen.disc(x, y, 5.7, if is_lit { "#ffc233" } else { "#ddd6d0" })
  pen.box(x - 2.2, y - 5.2, 4.4, 10.4, if is_lit { "#fff3b8" } else { "#f4f0ea" }, radius: 2.2)
}
