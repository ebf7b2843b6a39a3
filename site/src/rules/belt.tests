import ./walker

type Across = Int where -480 <= it <= 960
type Up = Int where 0 <= it <= 270
type Run = Int where 0 <= it < 480

fn point(x: Int, y: Int) -> Point { Point { x, y } }

fn level(from: Int, to: Int) -> Stroke { Stroke { points: [point(from, 100), point(to, 100)] } }

test "a stroke over the seam comes round at the start of every lap" {
  lines = level(450, 500).lines()
  inked = List.filled_by(1000, x => x).filter(x => not ink_at(lines, x).is_empty())
  expect inked.size == 21 + 51 + 51
  expect [0, 20, 450, 500, 930, 980].all(x => inked.has(x))
}

test "the ink matches copies laid out by hand" (x: Across, y: Up, run: Run, end_y: Up, at: Across) {
  copies =
    List.filled_by(9, i => Line(point(x + (i - 4) * 480, y), point(x + run + (i - 4) * 480, end_y)))
  expect ink_at([copies[4]], at) == copies.filter_map(line => line.solid_at(at, :ink))
}

test "an upright line is met once on every lap, even at the seam" {
  for x in [0, 7, 479, 480] {
    lines = [Line(point(x, 90), point(x, 130))]
    met = List.filled_by(1440, at => at).filter(at => not ink_at(lines, at).is_empty())
    expect met == [x % 480, x % 480 + 480, x % 480 + 960]
    expect ink_at(lines, met[2]).map(solid => (solid.bottom, solid.top)) == [(9000, 13_000)]
  }
}

test "a copy is painted even if only its very end is in view" {
  lines = level(450, 500).lines()
  expect copies_between(lines, 20, 930).map(line => line.left.x) == [-30, 450, 930]
  expect copies_between(lines, 21, 929) == lines and copies_between(lines, 21, 449).is_empty()
}

test "a stroke is the same whichever lap it's drawn on" {
  expect stroke_through([point(1460, 100), point(1500, 100)]) == level(20, 60)
  expect stroke_through([point(-10, 100), point(30, 100)]) == level(470, 510)
}

test "a dot, a line off the belt and a line a whole belt long aren't strokes" {
  expect stroke_through([]) is none and stroke_through([point(1, 1)]) is none
  expect stroke_through([point(0, 0), point(9, 271)]) is none
  expect stroke_through([point(0, 0), point(480, 0)]) is none
  expect stroke_through([point(0, 0), point(479, 270)]) is not none
}

test "a stroke takes at least 6 of ink, and has no dot in it" {
  expect stroke_of([point(0, 0), point(3, 4)]) is none
  expect stroke_of([point(0, 0), point(5, 1)])?.ink() == 6
  expect stroke_of([point(0, 0), point(3, 0), point(3, 3)])?.ink() == 6
  expect stroke_of([point(0, 0), point(50, 0), point(50, 0), point(90, 0)]) is none
}

test "the inkwell can be emptied, but not overdrawn" {
  expect Belt(100).with_strokes([level(0, 60), level(0, 40)])?.ink_used() == 100
  expect Belt(100).with_strokes([level(0, 60), level(0, 41)]) is none
}

test "every line that fits the belt is gentle just when its displayed angle is within the limit" {
  for run in 1..length {
    for rise in 0..=height {
      line = Line(point(0, 0), point(run, rise))
      expect line.is_gentle() == (line.degrees() <= walker.steepest_degrees)
    }
  }
}
