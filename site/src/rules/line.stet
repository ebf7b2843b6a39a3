// Points and straight lines. x runs along the scroll, and y is the height above the stage's floor.
import ./walker { Material, Piece, fine }

pub data Point { x: Int, y: Int }

pub fn Point.moved(self, dx: Int, dy: Int) -> Point { Point { x: @x + dx, y: @y + dy } }

pub fn Point.distance_to(self, other: Point) -> F64 { F64(other.x - @x).hypot(F64(other.y - @y)) }

// The point that lies a share of the way from this one to `other`.
pub fn Point.toward(self, other: Point, share: F64) -> Point {
  @moved(nearest(F64(other.x - @x) * share), nearest(F64(other.y - @y) * share))
}

pub fn nearest(number: F64) -> Int { number.round().to_int_clamped() }

// A line is the same whichever end it was drawn from.
pub type Line { pub readonly left: Point, pub readonly right: Point }
  claim @left.x <= @right.x

pub fn Line.new(from: Point, to: Point) -> Line {
  if from.x <= to.x { Line { left: from, right: to } } else { Line { left: to, right: from } }
}

pub fn Line.run(self) -> Int { @right.x - @left.x }
pub fn Line.rise(self) -> Int { @right.y - @left.y }
pub fn Line.middle(self) -> Point { @left.toward(@right, 0.5) }
pub fn Line.is_gentle(self) -> Bool { walker.is_gentle(@rise(), @run()) }

// This is rounded up, so that no steep line is ever displayed as being within the limit.
pub fn Line.degrees(self) -> Int {
  nearest(F64(@rise().abs()).atan2(F64(@run())).to_degrees().round_to(6).ceil())
}

// The ink that the line takes, which is its length rounded up.
pub fn Line.ink(self) -> Int {
  square = @run() * @run() + @rise() * @rise()
  if square == 0 { 0 } else { (square - 1).isqrt() + 1 }
}

pub fn Line.distance_to(self, point: Point) -> F64 {
  (run, rise) = (F64(@run()), F64(@rise()))
  (x, y) = (F64(point.x - @left.x), F64(point.y - @left.y))
  share = ((x * run + y * rise) / max(run * run + rise * rise, 1.0)).clamp(0.0, 1.0)
  (x - run * share).hypot(y - rise * share)
}

// The height at x, in hundredths, of a line that isn't upright.
fn Line.height_at(self, x: Int) -> Int {
  @left.y * fine + ((x - @left.x) * @rise() * fine).floor_div(@run())
}

// What the line takes up in the column at x. A steep line fills all that it has crossed since the
// column before, so that the walker can't slip through it between two strides.
pub fn Line.piece_at(self, x: Int, material: Material) -> Piece? {
  claim (result is not none) == (@left.x <= x <= @right.x)
  claim if result is some(piece) {
    piece.is_gentle == (@run() > 0 and -7 * @run() <= 10 * @rise() <= 7 * @run())
  }

  if not (@left.x <= x <= @right.x) { return none }
  is_gentle = @is_gentle()
  (near, far) = if @run() == 0 {
    (@left.y * fine, @right.y * fine)
  } else {
    (@height_at(if is_gentle { x } else { max(x - 1, @left.x) }), @height_at(x))
  }

  Piece { bottom: min(near, far), top: max(near, far), is_gentle, material }
}
