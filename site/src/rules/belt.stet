// The transparent belt, and the ink on it. A stroke is kept once, and its copies are worked out
// from it wherever they're needed, so there is no copy that an edit could miss.
import ./line { Line, Point }
import ./walker { Solid }

pub const length = 480
pub const height = 270
const most_points = 200

// Anything shorter is taken for a slip of the hand.
pub const least_ink = 6

// A stroke may run over the seam, so its points may lie a little before or after the first lap.
fn is_on_belt(point: Point) -> Bool {
  -2 * length <= point.x <= 3 * length and 0 <= point.y <= height
}

// No line of a stroke is a dot, or long enough to reach its own next copy. This holds
// however the stroke came to be, so a link or a saved belt has only what could have been drawn.
pub type Stroke { pub readonly points: List<Point> }
  claim 2 <= @points.size <= most_points and @points.all(is_on_belt)
  claim lines_through(@points).all(line => line.left != line.right and line.run() < length)
  claim ink_through(@points) >= least_ink

pub fn lines_through(points: [Point]) -> List<Line> {
  claim result.size == max(points.size - 1, 0)
  claim every i, line in result { line == Line(points[i], points[i + 1]) }
  claim if points.all(is_on_belt) {
    every line in result { is_on_belt(line.left) and is_on_belt(line.right) }
  }

  List.filled_by(max(points.size - 1, 0), i => Line(points[i], points[i + 1]))
}

pub fn ink_through(points: [Point]) -> Int { lines_through(points).sum(line => line.ink()) }

// Returns none if these points don't make a stroke.
pub fn stroke_of(take points: List<Point>) -> Stroke? {
  claim never panics
  claim if result is some(stroke) { stroke.points == points }
  claim every stroke: Stroke {
    if stroke.points == points { result is not none }
  }

  if not (2 <= points.size <= most_points and points.all(is_on_belt)) { return none }
  if lines_through(points).any(line => line.left == line.right or line.run() >= length) {
    return none
  }

  if ink_through(points) < least_ink { return none }
  Stroke { points }
}

spec fn is_drawn_on_some_lap(stroke: Stroke, points: [Point]) -> Bool {
  stroke.points.size == points.size
    and (stroke.points[0].x - points[0].x) % 480 == 0
    and every i, point in stroke.points {
      point.x - points[i].x == stroke.points[0].x - points[0].x and point.y == points[i].y
    }
}

// Like `stroke_of`, for points that were drawn on any lap.
pub fn stroke_through(points: [Point]) -> Stroke? {
  claim if result is some(stroke) { is_drawn_on_some_lap(stroke, points) }

  // Whatever could be drawn from the first lap is let in from any other.
  claim every stroke: Stroke {
    if 0 <= stroke.points[0].x < 480 and is_drawn_on_some_lap(stroke, points) { result == stroke }
  }

  shift = (try points.first()).x.round_down(length)
  stroke_of(points.map(point => point.moved(-shift, 0)))
}

// The same spot of the belt, on whichever lap brings it closest to x.
pub fn copy_near(point: Point, x: Int) -> Point {
  claim (result.x - point.x) % 480 == 0 and result.y == point.y and -240 <= result.x - x <= 240

  point.moved((x - point.x + length / 2).round_down(length), 0)
}

pub fn Stroke.lines(self) -> List<Line> {
  claim never panics
  claim result.size == @points.size - 1
  claim every line in result {
    line.run() < length and is_on_belt(line.left) and is_on_belt(line.right)
  }

  claim every i, line in result { line == Line(@points[i], @points[i + 1]) }

  lines_through(@points)
}

pub fn Stroke.ink(self) -> Int {
  claim never panics
  claim result >= least_ink

  @lines().sum(line => line.ink())
}

pub type Belt { pub readonly strokes: List<Stroke>, pub readonly inkwell: Size }
  claim @strokes.sum(stroke => stroke.ink()) <= @inkwell

pub fn Belt.new(inkwell: Size) -> Belt { Belt { strokes: [], inkwell } }

// Returns none if the strokes need more ink than there is.
pub fn Belt.with_strokes(self, take strokes: List<Stroke>) -> Belt? {
  claim (result is not none) == (strokes.sum(stroke => stroke.ink()) <= @inkwell)
  claim if result is some(belt) { belt.strokes == strokes and belt.inkwell == @inkwell }

  if strokes.sum(stroke => stroke.ink()) > @inkwell { return none }
  Belt { strokes, inkwell: @inkwell }
}

pub fn Belt.ink_used(self) -> Int {
  claim result == @lines().sum(line => line.ink()) and result <= @inkwell

  // Nothing is free, so the inkwell bounds how many strokes and lines there are to meet and to
  // paint.
  claim 6 * @strokes.size <= result and @lines().size <= result

  proof ink_adds_up(@strokes)
  proof sum_le(@lines(), _ => 1, line => line.ink())
  @strokes.sum(stroke => stroke.ink())
}

proof fn ink_adds_up(strokes: [Stroke]) {
  spec lines = strokes.flat_map(stroke => stroke.lines())
  claim strokes.sum(stroke => stroke.lines().sum(line => line.ink()))
    == lines.sum(line => line.ink())

  if strokes.size > 0 { ink_adds_up(strokes[..strokes.size - 1]) }
}

pub fn Belt.lines(self) -> List<Line> {
  claim every stroke in @strokes {
    every line in stroke.lines() { result.has(line) }
  }

  claim every line in result { @strokes.any(stroke => stroke.lines().has(line)) }
  claim every line in result { line.left != line.right and line.run() < length }
  claim every line in result { is_on_belt(line.left) and is_on_belt(line.right) }

  @strokes.flat_map(stroke => stroke.lines())
}

// What these lines and all their copies take up in the column at x, anywhere along the scroll.
pub fn ink_at(lines: [Line], x: Int) -> List<Solid> {
  // Every line that fits the belt is there on every lap, whatever its slope, and nothing else is.
  claim every line in lines {
    every spot in line.left.x..=line.right.x {
      if line.run() < length and (x - spot) % length == 0 {
        line.solid_at(spot, :ink) is some(solid) and result.has(solid)
      }
    }
  }

  claim every solid in result {
    any line in lines {
      any spot in line.left.x..=line.right.x {
        (x - spot) % length == 0 and line.solid_at(spot, :ink) == solid
      }
    }
  }

  on_belt = x.floor_mod(length)
  lines.filter_map(line => copy_at(line, on_belt))
}

fn copy_at(line: Line, x: Int) -> Solid? {
  line.solid_at(line.left.x + (x - line.left.x).floor_mod(length), :ink)
}

// The ink that the walker meets is the same on every lap.
pub proof fn ink_repeats(lines: [Line], x: Int, later_x: Int) {
  require (later_x - x) % length == 0
  claim ink_at(lines, later_x) == ink_at(lines, x)
}

// This has the length that the player is given, so that a slip in `length` would show.
spec fn is_copy(shown: Line, line: Line) -> Bool {
  (shown.left.x - line.left.x) % 480 == 0
    and shown.right.x - line.right.x == shown.left.x - line.left.x
    and shown.left.y == line.left.y
    and shown.right.y == line.right.y
}

// The copies of these lines that lie at least partly between `left` and `right`, for painting.
pub fn copies_between(lines: [Line], left: Int, right: Int) -> List<Line> {
  claim every shown in result { lines.any(line => is_copy(shown, line)) }
  claim every line in lines {
    every shown: Line {
      if is_copy(shown, line) and shown.right.x >= left and shown.left.x <= right {
        result.has(shown)
      }
    }
  }

  lines.flat_map(line => copies_of(line, left, right))
}

fn copies_of(line: Line, left: Int, right: Int) -> List<Line> {
  claim every shown in result { is_copy(shown, line) }
  claim every shown: Line {
    if is_copy(shown, line) and shown.right.x >= left and shown.left.x <= right {
      result.has(shown)
    }
  } by {
    prove result[(shown.left.x - line.left.x) / length - (left - line.right.x).ceil_div(length)]
      == shown
  }

  first = (left - line.right.x).ceil_div(length)
  last = (right - line.left.x).floor_div(length)
  List.filled_by(max(last - first + 1, 0), lap => line.shifted((first + lap) * length))
}

// Anywhere in view, the ink that he meets is just what the painted copies take up there.
pub proof fn he_meets_what_is_painted(inked: Belt, left: Int, right: Int, x: i32, solid: Solid) {
  require left <= x <= right

  spec lines = inked.lines()
  spec painted = copies_between(lines, left, right)
  claim ink_at(lines, x).has(solid) == painted.any(shown => shown.solid_at(x, :ink) == solid)

  // Whatever he meets is on a painted copy.
  prove every line in lines {
    every spot in line.left.x..=line.right.x {
      if (x - spot) % length == 0 and line.solid_at(spot, :ink) == solid {
        painted.any(shown => shown.solid_at(x, :ink) == solid)
      }
    }
  } by {
    prove painted.has(line.shifted(x - spot))
    prove line.shifted(x - spot).solid_at(x, :ink) == solid
  }

  // And he meets every painted copy.
  prove every shown in painted {
    every line in lines {
      if is_copy(shown, line) and shown.solid_at(x, :ink) == solid { ink_at(lines, x).has(solid) }
    }
  } by {
    prove line.solid_at(x - shown.left.x + line.left.x, :ink) == solid
  }
}
