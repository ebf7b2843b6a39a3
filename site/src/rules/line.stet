// Points and straight lines. x runs along the scroll, and y is the height above the stage's floor.
import ./walker { Material, Solid, fine }

pub data Point { x: Int, y: Int }

pub fn Point.moved(self, dx: Int, dy: Int) -> Point {
  claim result.x == @x + dx and result.y == @y + dy

  Point { x: @x + dx, y: @y + dy }
}

pub fn Point.distance_to(self, other: Point) -> F64 { F64(other.x - @x).hypot(F64(other.y - @y)) }

// The point that lies a share of the way from this one to `other`.
pub fn Point.toward(self, other: Point, share: F64) -> Point {
  @moved(nearest(F64(other.x - @x) * share), nearest(F64(other.y - @y) * share))
}

pub fn nearest(number: F64) -> Int { number.round().to_int_clamped() }

// A line is the same whichever end it was drawn from.
pub type Line { pub readonly left: Point, pub readonly right: Point }
  claim @left.x <= @right.x

pub fn Line.new(from: Point, to: Point) -> Line {
  claim (result.left, result.right) == (from, to) or (result.left, result.right) == (to, from)

  if from.x <= to.x { Line { left: from, right: to } } else { Line { left: to, right: from } }
}

pub fn Line.shifted(self, dx: Int) -> Line {
  Line { left: @left.moved(dx, 0), right: @right.moved(dx, 0) }
}

pub fn Line.run(self) -> Int { @right.x - @left.x }
pub fn Line.rise(self) -> Int { @right.y - @left.y }
pub fn Line.middle(self) -> Point { @left.toward(@right, 0.5) }

pub fn Line.is_gentle(self) -> Bool {
  claim result == is_walkable(self)

  walker.is_gentle(@rise(), @run())
}

// This is rounded up, so that no steep line is ever displayed as being within the limit.
pub fn Line.degrees(self) -> Int {
  nearest(F64(@rise().abs()).atan2(F64(@run())).to_degrees().round_to(6).ceil())
}

// The ink that the line takes, which is its length rounded up.
pub fn Line.ink(self) -> Int {
  spec across = @right.x - @left.x
  spec up = @right.y - @left.y
  claim result >= 0 and across * across + up * up <= result * result
  claim if result > 0 { (result - 1) * (result - 1) < across * across + up * up }
  claim (result == 0) == (@left == @right)

  square = @run() * @run() + @rise() * @rise()
  if square == 0 { 0 } else { (square - 1).isqrt() + 1 }
}

pub fn Line.distance_to(self, point: Point) -> F64 {
  (run, rise) = (F64(@run()), F64(@rise()))
  (x, y) = (F64(point.x - @left.x), F64(point.y - @left.y))
  share = ((x * run + y * rise) / max(run * run + rise * rise, 1.0)).clamp(0.0, 1.0)
  (x - run * share).hypot(y - rise * share)
}

// The height at x, in hundredths, of a line that isn't upright.
fn Line.height_at(self, x: Int) -> Int {
  @left.y * fine + ((x - @left.x) * @rise() * fine).floor_div(@run())
}

// The line's exact height at x, in hundredths, times its run.
pub spec fn weighted_height(line: Line, x: Int) -> Int {
  (line.left.y * (line.right.x - x) + line.right.y * (x - line.left.x)) * fine
}

// Whether a line that isn't upright is this many hundredths high at x, rounded down.
pub spec fn is_height(line: Line, x: Int, height: Int) -> Bool {
  run = line.right.x - line.left.x
  height * run <= weighted_height(line, x) < (height + 1) * run
}

// The rule for slopes, as the player is given it.
pub spec fn is_walkable(line: Line) -> Bool {
  (run, rise) = (line.right.x - line.left.x, line.right.y - line.left.y)
  run > 0 and -7 * run <= 10 * rise <= 7 * run
}

// What the line takes up in the column at x.
pub fn Line.solid_at(self, x: Int, material: Material) -> Solid? {
  claim (result is not none) == (@left.x <= x <= @right.x)
  claim if result is some(solid) {
    solid.is_gentle == is_walkable(self) and solid.material == material
  }

  // An upright line fills all of its height, and any other is a surface with no thickness.
  claim if result is some(solid) {
    if @left.x == @right.x {
      solid.bottom == min(@left.y, @right.y) * fine and solid.top == max(@left.y, @right.y) * fine
    } else {
      is_height(self, x, solid.top) and solid.bottom == solid.top
    }
  }

  // A steep line says where it has come from, so that he can't slip through it between two strides.
  claim if result is some(solid) {
    match solid.behind {
      some(behind) => not solid.is_gentle and @left.x < x and is_height(self, x - 1, behind)
      none => solid.is_gentle or @left.x == x
    }
  }

  if not (@left.x <= x <= @right.x) { return none }
  is_gentle = @is_gentle()
  (bottom, top) = if @run() == 0 {
    (min(@left.y, @right.y) * fine, max(@left.y, @right.y) * fine)
  } else {
    (@height_at(x), @height_at(x))
  }

  behind: Int? = if is_gentle or x == @left.x { none } else { @height_at(x - 1) }
  Solid { bottom, top, is_gentle, material, behind }
}
