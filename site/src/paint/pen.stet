// Paper shapes on a canvas. Everything is drawn in the rules' own units, with y pointing up.
import browser
import math { tau }
import ../rules/line { Point }

pub type Spot = (F64, F64)

pub fn spot(point: Point) -> Spot { (F64(point.x), F64(point.y)) }

// A number from 0 to 1 that looks random, but is always the same for the same seed.
pub fn scatter(seed: Int) -> F64 { ((F64(seed) * 12.9898).sin() * 43758.5453).floor_mod(1.0) }

pub data Pen { context: CanvasRenderingContext2D }

// Wipes the canvas and fits `width` by `height` units to it, with the origin at its bottom left
// corner.
pub fn pen_for(canvas: HTMLCanvasElement, width: F64, height: F64) -> Pen? {
  context = try canvas.get_context("2d")
  context.set_transform(1, 0, 0, 1, 0, 0)
  context.clear_rect(0, 0, canvas.width, canvas.height)
  context.translate(0, canvas.height)
  context.scale(F64(canvas.width) / width, -F64(canvas.height) / height)
  context.line_cap = :round
  context.line_join = :round
  Pen { context }
}

// Draws with the origin moved to (x, y), and turned counterclockwise.
pub fn Pen.at(self, x: F64, y: F64, draw: fn(), turn: F64 = 0.0) {
  @context.save()
  @context.translate(x, y)
  @context.rotate(turn)
  draw()
  @context.restore()
}

// Draws stretched about the origin. A factor of -1 mirrors.
pub fn Pen.stretched(self, across: F64, up: F64, draw: fn()) {
  @context.save()
  @context.scale(across, up)
  draw()
  @context.restore()
}

pub fn Pen.faded(self, opacity: F64, draw: fn()) {
  @context.save()
  @context.global_alpha = @context.global_alpha * opacity
  draw()
  @context.restore()
}

// Draws only inside these outlines.
pub fn Pen.inside(self, outlines: [List<Spot>], draw: fn()) {
  @context.save()
  @trace_all(outlines)
  @context.clip()
  draw()
  @context.restore()
}

fn Pen.trace(self, spots: [Spot]) {
  for i, (x, y) in spots {
    if i == 0 { @context.move_to(x, y) } else { @context.line_to(x, y) }
  }
}

fn Pen.trace_all(self, outlines: [List<Spot>]) {
  @context.begin_path()
  for outline in outlines { @trace(outline) }
}

fn Pen.fill(self, color: Str) {
  @context.fill_style = color
  @context.fill()
}

fn Pen.outline(self, color: Str, width: F64) {
  @context.stroke_style = color
  @context.line_width = width
  @context.stroke()
}

pub fn Pen.shape(self, spots: [Spot], color: Str) {
  @context.begin_path()
  @trace(spots)
  @fill(color)
}

// Shapes that touch are filled as one, so that no hairline shows between them.
pub fn Pen.shapes(self, outlines: [List<Spot>], color: Str) {
  @trace_all(outlines)
  @fill(color)
}

// A shape cut from paper, which casts a shadow on the layer behind it.
pub fn Pen.cutout(self, outlines: [List<Spot>], color: Str) {
  @at(2.0, 1.5, () => @shapes(outlines, "rgb(30 15 40 / 0.16)"))
  @shapes(outlines, color)
}

pub fn Pen.line(self, spots: [Spot], color: Str, width: F64) {
  @context.begin_path()
  @trace(spots)
  @outline(color, width)
}

pub fn Pen.dashes(self, spots: [Spot], color: Str, width: F64, dash: F64, gap: F64) {
  @context.set_line_dash([dash, gap])
  @line(spots, color, width)
  @context.set_line_dash(List<F64>())
}

pub fn Pen.box(self, x: F64, y: F64, width: F64, height: F64, color: Str, radius: F64 = 0.0) {
  @context.begin_path()
  @context.round_rect(x, y, width, height, radius)
  @fill(color)
}

// A box that shades from one color at its bottom to another at its top.
pub fn Pen.wash(self, x: F64, y: F64, width: F64, height: F64, bottom: Str, top: Str) {
  gradient = @context.create_linear_gradient(0, y, 0, y + height)
  gradient.add_color_stop(0, bottom)
  gradient.add_color_stop(1, top)
  @context.fill_style = gradient
  @context.fill_rect(x, y, width, height)
}

pub fn Pen.disc(self, x: F64, y: F64, radius: F64, color: Str) {
  @context.begin_path()
  @context.arc(x, y, radius, 0, tau)
  @fill(color)
}

pub fn Pen.ring(self, x: F64, y: F64, radius: F64, color: Str, width: F64) {
  @context.begin_path()
  @context.arc(x, y, radius, 0, tau)
  @outline(color, width)
}

// A pool of lamplight.
pub fn Pen.glow(self, x: F64, y: F64, radius: F64, strength: F64) {
  gradient = @context.create_radial_gradient(x, y, 0, x, y, radius)
  gradient.add_color_stop(0, "rgb(255 220 130 / {strength})")
  gradient.add_color_stop(1, "rgb(255 220 130 / 0)")
  @context.fill_style = gradient
  @context.fill_rect(x - radius, y - radius, 2.0 * radius, 2.0 * radius)
}

// Text that is centered on (x, y).
pub fn Pen.label(self, text: Str, x: F64, y: F64, size: F64, color: Str) {
  @at(x, y, () => {
    @context.scale(1, -1)
    @context.font = "bold {size}px Georgia, 'Liberation Serif', serif"
    @context.text_align = :center
    @context.text_baseline = :middle
    @context.fill_style = color
    @context.fill_text(text, 0, 0)
  })
}

pub fn rectangle(left: F64, bottom: F64, right: F64, top: F64) -> List<Spot> {
  [(left, bottom), (left, top), (right, top), (right, bottom)]
}

// The outline of all that lies under a curve, from `left` to `right`.
pub fn under_curve(left: F64, right: F64, height_at: fn(F64) -> F64) -> List<Spot> {
  var outline: List<Spot> = [(left, -10.0)]
  var x = left
  while x < right + 4.0 {
    outline.push((x, height_at(x)))
    x += 4.0
  }

  outline + [(x, -10.0)]
}
