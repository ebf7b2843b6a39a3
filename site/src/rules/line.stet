// Points and straight lines. x runs along the scroll, and y is the height above the stage's floor.
import ./walker { Material, Piece, Walker, fine, stride }

pub data Point { x: Int, y: Int }

pub fn Point.moved(self, dx: Int, dy: Int) -> Point {
  claim result.x == @x + dx and result.y == @y + dy

  Point { x: @x + dx, y: @y + dy }
}

pub fn Point.distance_to(self, other: Point) -> F64 { F64(other.x - @x).hypot(F64(other.y - @y)) }

// The point that lies a share of the way from this one to `other`.
pub fn Point.toward(self, other: Point, share: F64) -> Point {
  @moved(nearest(F64(other.x - @x) * share), nearest(F64(other.y - @y) * share))
}

pub fn nearest(number: F64) -> Int { number.round().to_int_clamped() }

// A line is the same whichever end it was drawn from.
pub type Line { pub readonly left: Point, pub readonly right: Point }
  claim @left.x <= @right.x

pub fn Line.new(from: Point, to: Point) -> Line {
  claim (result.left, result.right) == (from, to) or (result.left, result.right) == (to, from)

  if from.x <= to.x { Line { left: from, right: to } } else { Line { left: to, right: from } }
}

pub fn Line.shifted(self, dx: Int) -> Line {
  Line { left: @left.moved(dx, 0), right: @right.moved(dx, 0) }
}

pub fn Line.run(self) -> Int { @right.x - @left.x }
pub fn Line.rise(self) -> Int { @right.y - @left.y }
pub fn Line.middle(self) -> Point { @left.toward(@right, 0.5) }

pub fn Line.is_gentle(self) -> Bool {
  claim result == is_walkable(self)

  walker.is_gentle(@rise(), @run())
}

// This is rounded up, so that no steep line is ever displayed as being within the limit.
pub fn Line.degrees(self) -> Int {
  nearest(F64(@rise().abs()).atan2(F64(@run())).to_degrees().round_to(6).ceil())
}

// The ink that the line takes, which is its length rounded up.
pub fn Line.ink(self) -> Int {
  spec across = @right.x - @left.x
  spec up = @right.y - @left.y
  claim result >= 0 and across * across + up * up <= result * result
  claim if result > 0 { (result - 1) * (result - 1) < across * across + up * up }
  claim (result == 0) == (@left == @right)

  square = @run() * @run() + @rise() * @rise()
  if square == 0 { 0 } else { (square - 1).isqrt() + 1 }
}

pub fn Line.distance_to(self, point: Point) -> F64 {
  (run, rise) = (F64(@run()), F64(@rise()))
  (x, y) = (F64(point.x - @left.x), F64(point.y - @left.y))
  share = ((x * run + y * rise) / max(run * run + rise * rise, 1.0)).clamp(0.0, 1.0)
  (x - run * share).hypot(y - rise * share)
}

// The height at x, in hundredths, of a line that isn't upright.
fn Line.height_at(self, x: Int) -> Int {
  @left.y * fine + ((x - @left.x) * @rise() * fine).floor_div(@run())
}

// The line's exact height at x, in hundredths, times its run.
spec fn weighted_height(line: Line, x: Int) -> Int {
  (line.left.y * (line.right.x - x) + line.right.y * (x - line.left.x)) * fine
}

// Whether a line that isn't upright is this many hundredths high at x, rounded down.
pub spec fn is_height(line: Line, x: Int, height: Int) -> Bool {
  run = line.right.x - line.left.x
  height * run <= weighted_height(line, x) < (height + 1) * run
}

// The rule for slopes, as the player is given it.
pub spec fn is_walkable(line: Line) -> Bool {
  (run, rise) = (line.right.x - line.left.x, line.right.y - line.left.y)
  run > 0 and -7 * run <= 10 * rise <= 7 * run
}

// What the line takes up in the column at x.
pub fn Line.piece_at(self, x: Int, material: Material) -> Piece? {
  claim (result is not none) == (@left.x <= x <= @right.x)
  claim if result is some(piece) {
    piece.is_gentle == is_walkable(self) and piece.material == material
  }

  // An upright line fills all of its height, and any other is a surface with no thickness.
  claim if result is some(piece) {
    if @left.x == @right.x {
      piece.bottom == min(@left.y, @right.y) * fine and piece.top == max(@left.y, @right.y) * fine
    } else {
      is_height(self, x, piece.top) and piece.bottom == piece.top
    }
  }

  // A steep line says where it has come from, so that he can't slip through it between two strides.
  claim if result is some(piece) {
    match piece.behind {
      some(behind) => not piece.is_gentle and @left.x < x and is_height(self, x - 1, behind)
      none => piece.is_gentle or @left.x == x
    }
  }

  if not (@left.x <= x <= @right.x) { return none }
  is_gentle = @is_gentle()
  (bottom, top) = if @run() == 0 {
    (min(@left.y, @right.y) * fine, max(@left.y, @right.y) * fine)
  } else {
    (@height_at(x), @height_at(x))
  }

  behind: Int? = if is_gentle or x == @left.x { none } else { @height_at(x - 1) }
  Piece { bottom, top, is_gentle, material, behind }
}

// Wherever he stands on a gentle line, uphill or down, his next stride is along it if there's room.
pub proof fn walks_a_gentle_line(line: Line, x: Int, feet: Int, column: [Piece], next: Piece) {
  require is_walkable(line) and line.left.x <= x < line.right.x and is_height(line, x, feet)
  require line.piece_at(x + 1, next.material) == next and column.has(next)
  require walker.has_way(Walker { feet }, next.top, column)
  claim stride(Walker { feet }, column) == :on(Walker { feet: next.top })
}

// From the start of a steep line, uphill or down, he is blocked unless a gentle surface carries him
// past.
pub proof fn stops_at_a_steep_line(line: Line, feet: Int, column: [Piece], next: Piece) {
  require not is_walkable(line) and feet == line.left.y * fine
  require line.piece_at(line.left.x + 1, next.material) == next and column.has(next)
  require not column.any(other => {
    other.is_gentle and max(next.top, feet - fine) <= other.top <= feet + walker.highest_step * fine
  })

  claim stride(Walker { feet }, column) is :stopped(:blocked(_))
}

// Whether all of the line that's at x is no higher than this, to the hundredth, and no lower. Both
// are true where the line isn't.
pub spec fn is_under(line: Line, x: Int, level: Int) -> Bool {
  if not (line.left.x <= x <= line.right.x) { return true }
  if line.left.x == line.right.x { return max(line.left.y, line.right.y) * fine <= level }
  weighted_height(line, x) < (level + 1) * (line.right.x - line.left.x)
}

spec fn is_over(line: Line, x: Int, level: Int) -> Bool {
  if not (line.left.x <= x <= line.right.x) { return true }
  if line.left.x == line.right.x { return min(line.left.y, line.right.y) * fine >= level }
  weighted_height(line, x) >= level * (line.right.x - line.left.x)
}

// Whether he stood on this line before his stride to x, and has nothing gentle to stand on after
// it.
pub spec fn is_only_way_on(line: Line, x: Int, before: Walker, after: Walker) -> Bool {
  line.left.x < x
    and is_height(line, x - 1, before.feet)
    and before.fallen == 0
    and after.fallen > 0
}

// Take any stride that he would make without a steep line. He makes the very same one with it, just
// if it stays over his hat, or stays under his feet and isn't his only way on.
pub proof fn passes_a_steep_line_that_stays_clear(
  line: Line,
  x: Int,
  piece: Piece,
  column: [Piece],
  before: Walker,
  after: Walker,
) {
  spec hat = walker.height * fine

  require not is_walkable(line) and line.piece_at(x, :ink) == piece
  require column.size < Size.max_items() and stride(before, column) == :on(after)
  require is_under(line, x - 1, before.feet) or is_over(line, x - 1, before.feet + hat)

  spec stays_under = is_under(line, x - 1, before.feet) and is_under(line, x, after.feet)
  spec stays_over = is_over(line, x - 1, before.feet + hat) and is_over(line, x, after.feet + hat)
  claim if stays_over or (stays_under and not is_only_way_on(line, x, before, after)) {
    stride(before, column + [piece]) == :on(after)
  } else {
    stride(before, column + [piece]) == :stopped(:blocked(piece))
  }

  if line.left.x < line.right.x {
    compares_by_height(line, x, piece.top, after.feet)
    compares_by_height(line, x, piece.top, after.feet + hat)
  }

  if piece.behind is some(behind) { compares_by_height(line, x - 1, behind, before.feet) }

  walker.stops_him_or_not(piece, column, before, after)
}

// A line that isn't upright is under or over a level just as its rounded height is.
pub proof fn compares_by_height(line: Line, x: Int, height: Int, level: Int) {
  require line.left.x <= x <= line.right.x and line.left.x < line.right.x
  require is_height(line, x, height)
  claim is_under(line, x, level) == (height <= level)
    and is_over(line, x, level) == (height >= level)
  claim is_height(line, x, level) == (height == level)
}
