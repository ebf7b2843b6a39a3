// The paper walker, who is jointed with brass pins. He is drawn exactly as tall as the rules say.
import ./pen { Pen, Spot, scatter }
import ../rules/pose { Pose }

const coat = "#d8402f"
const coat_outline: List<Spot> = [(-6.0, 9.5), (-3.2, 24.0), (3.2, 24.0), (6.0, 9.5)]
const trousers = "#2c3350"
const skin = "#ffe3c2"
const paper_edge = "#fffaf0"
const confetti: List<Text> = ["#ffd76a", "#ef6048", "#fffaf0", "#6fb7e8"]

// The angles of his front leg and his front arm, from hanging straight down.
fn swing(posed: Pose) -> (F64, F64) {
  match posed.manner {
    :walking => (0.6 * (posed.beat / 5.5).cos(), -0.7 * (posed.beat / 5.5).cos())
    :falling => (0.8, 2.3 + 0.4 * (posed.beat / 2.0).sin())
    :puzzled => (0.15, 2.5 + 0.2 * (posed.beat * 24.0).sin())
    :flattened => (1.1, 1.5)
    :cheering => (0.35, 2.5 + 0.35 * (posed.beat * 19.0).sin())
  }
}

pub fn paint(pen: Pen, posed: Pose) {
  squash = if posed.manner == :flattened { min(posed.beat * 8.0, 1.0) } else { 0.0 }
  pen.at(posed.x, posed.y, () => {
    pen.stretched(1.0 + 0.6 * squash, 1.0 - 0.62 * squash, () => paint_body(pen, posed))
    if posed.manner == :puzzled { paint_bubble(pen, "?", 46.0) }
    if posed.manner == :flattened { paint_bubble(pen, "!", 26.0) }
  })
}

fn paint_body(pen: Pen, posed: Pose) {
  (leg, arm) = swing(posed)
  paint_arm(pen, if posed.manner == :puzzled { 0.2 } else { -arm }, "#a32b22")
  paint_leg(pen, -leg)
  paint_leg(pen, leg)
  pen.box(-9.0, 14.5, 6.0, 9.0, "#c9963f", radius: 2.0)
  pen.line(coat_outline + [coat_outline[0]], paper_edge, 1.4)
  pen.shape(coat_outline, coat)
  paint_head(pen)
  paint_arm(pen, arm, "#ef6048")
  pen.disc(0.0, 21.5, 0.9, "#ffd76a")
}

fn paint_head(pen: Pen) {
  pen.disc(0.5, 27.5, 4.9, "#a8744f")
  pen.disc(0.5, 27.5, 4.3, skin)
  pen.shape([(4.0, 28.5), (7.2, 26.6), (4.0, 25.8)], skin)
  pen.disc(2.5, 28.3, 0.7, trousers)
  pen.line([(-7.5, 22.5), (-3.0, 23.8), (3.0, 23.6)], "#ffd76a", 2.0)
  pen.box(-6.0, 30.2, 13.0, 1.6, trousers, radius: 0.8)
  pen.box(-3.4, 31.0, 7.6, 5.0, trousers, radius: 1.2)
}

fn paint_leg(pen: Pen, angle: F64) {
  pen.at(0.0, 11.5, turn: angle, () => {
    pen.line([(0.0, 0.0), (0.0, -10.5), (2.6, -10.5)], paper_edge, 4.0)
    pen.line([(0.0, 0.0), (0.0, -10.5), (2.6, -10.5)], trousers, 2.6)
  })
}

fn paint_arm(pen: Pen, angle: F64, sleeve: Str) {
  pen.at(0.0, 21.5, turn: angle, () => {
    pen.line([(0.0, 0.0), (0.0, -7.5)], sleeve, 2.8)
    pen.disc(0.0, -9.0, 1.5, skin)
  })
}

fn paint_bubble(pen: Pen, mark: Str, height: F64) {
  pen.disc(-9.0, height, 7.5, paper_edge)
  pen.label(mark, -9.0, height - 0.7, 12.0, coat)
}

// Scraps of paper that flutter down on him as he cheers.
pub fn paint_confetti(pen: Pen, posed: Pose) {
  if posed.manner != :cheering { return }
  for scrap in 1..90 {
    x = posed.x - 190.0 + 530.0 * scatter(scrap) + 9.0 * (posed.beat * 9.0 + F64(scrap)).sin()
    y = 275.0
      + 150.0 * scatter(scrap + 100)
      - 300.0 * posed.beat * (0.6 + 0.4 * scatter(scrap + 200))
    pen.at(x, y, turn: F64(scrap) + posed.beat * 8.0, () => {
      pen.box(-2.5, -1.5, 5.0, 3.0, confetti[scrap % confetti.size])
    })
  }
}
