// The wooden box of the theater, with its curtains and spools. It's drawn round the opening.
import ./pen { Pen, Spot, rectangle }
import ../rules/belt

pub const width = 600.0
pub const height = 390.0

// The opening's bottom left corner, and its width. It's wider than the belt, so a stroke can be
// seen coming in on the right before it has left.
pub const side = 34.0
pub const apron = 72.0
pub const opening = width - 2.0 * side

const arch = apron + F64(belt.height)
const wood = "#4a2a20"
const dark_wood = "#2e1914"
const gilt = "#d9ab55"

pub fn paint(pen: Pen, scrolled: F64, caption: Str) {
  pen.wash(side, arch - 50.0, opening, 50.0, "rgb(30 10 20 / 0)", "rgb(30 10 20 / 0.3)")
  paint_curtain(pen)
  pen.at(width, 0.0, () => pen.stretched(-1.0, 1.0, () => paint_curtain(pen)))
  paint_valance(pen)
  for x in [0.0, width - side] { paint_spool(pen, x, scrolled) }
  paint_pediment(pen)
  paint_apron(pen, caption)
}

// The left-hand curtain, which is tied back in folds.
fn paint_curtain(pen: Pen) {
  for fold in 0..5 {
    spread = 1.0 - F64(fold) * 0.2
    edge: List<Spot> = List.filled_by(28, i => {
      y = F64(i) * 10.0
      reach = if y < 100.0 { 16.0 - y * 0.08 } else { 8.0 + 58.0 * ((y - 100.0) / 170.0).pow(1.6) }
      (side + reach * spread, apron + y)
    })

    pen.cutout(
      [edge + [(side, arch), (side, apron)]],
      if fold % 2 == 0 { "#a3262e" } else { "#851b27" },
    )
  }

  pen.box(side - 2.0, apron + 97.0, 13.0, 5.0, gilt, radius: 2.5)
}

fn paint_valance(pen: Pen) {
  swag = opening / 14.0
  for i in 0..14 {
    x = side + swag * (F64(i) + 0.5)
    pen.disc(x, arch + 12.0, 25.0, gilt)
    pen.disc(x, arch + 13.5, 25.0, "#a3262e")
    pen.ring(x, arch + 19.0, 25.0, "#851b27", 2.0)
  }
}

// The scroll is wound on a spool at each side, whose ribs turn as it's cranked.
fn paint_spool(pen: Pen, x: F64, scrolled: F64) {
  pen.box(x, 0.0, side, height, wood)
  pen.box(x + 5.0, apron + 6.0, side - 10.0, arch - apron - 12.0, dark_wood, radius: 3.0)
  middle = x + side / 2.0
  pen.box(middle - 9.0, apron + 16.0, 18.0, arch - apron - 32.0, "#e6d3ac")
  pen.box(middle + 3.0, apron + 16.0, 6.0, arch - apron - 32.0, "#c9b185")
  for rib in 0..6 {
    angle = scrolled / 14.0 + F64(rib) * 1.0472
    across = middle + 8.5 * angle.cos()
    if angle.sin() > 0.0 {
      pen.line([(across, apron + 17.0), (across, arch - 17.0)], "#a58b5f", 0.7)
    }
  }

  for y in [apron + 10.0, arch - 16.0] { pen.box(middle - 11.0, y, 22.0, 6.0, gilt, radius: 2.0) }
}

fn paint_pediment(pen: Pen) {
  pen.wash(0.0, arch, width, height - arch, wood, "#5e3728")
  pen.box(0.0, arch, width, 2.5, gilt)
  pen.box(0.0, height - 7.0, width, 1.0, gilt)
  middle = (arch + height) / 2.0 - 2.0
  pen.label("T H E   L I T T L E   C R A N K I E", width / 2.0, middle, 14.0, gilt)
  for x in [40.0, 70.0, 100.0, 130.0, 470.0, 500.0, 530.0, 560.0] {
    pen.at(x, middle, turn: 0.7854, () => pen.shape(rectangle(-3.0, -3.0, 3.0, 3.0), gilt))
  }
}

fn paint_apron(pen: Pen, caption: Str) {
  for lamp in 0..7 { pen.glow(90.0 + 70.0 * F64(lamp), apron, 36.0, 0.3) }
  pen.wash(0.0, 0.0, width, apron, dark_wood, wood)
  pen.box(0.0, apron - 2.5, width, 2.5, gilt)
  for lamp in 0..7 {
    pen.box(83.0 + 70.0 * F64(lamp), apron - 4.0, 14.0, 8.0, gilt, radius: 4.0)
  }

  pen.box(220.0, 18.0, 160.0, 32.0, gilt, radius: 5.0)
  pen.box(222.0, 20.0, 156.0, 28.0, "#f6e9c9", radius: 4.0)
  pen.label("turn me  →", 432.0, 33.0, 12.0, gilt)
  pen.label(caption, width / 2.0, 33.0, 16.0, wood)
}
