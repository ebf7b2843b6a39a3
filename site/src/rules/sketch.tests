import ./samples { belt_of }

type Path = List<(Int, Int)>

fn point(at: (Int, Int)) -> Point { Point { x: at.0, y: at.1 } }

// The land has one corner, at (170, 100).
fn drag(tool: Tool, inked: Belt, path: Path) -> Belt {
  var sketch = begin(tool, inked, point(path[0]), 8.0, [point((170, 100))]) else return inked
  for at in path[1..] { sketch.follow(point(at)) }
  sketch.proposed
}

const blank = belt_of([])
const bridge = belt_of([[(200, 100), (300, 100)]])

test "the ruler joins the press to the release, wherever the pointer went between" {
  expect drag(:ruler, blank, [(10, 20), (90, 200), (60, 40)]) == belt_of([[(10, 20), (60, 40)]])
}

test "a click, or a line brought back to its start, leaves no ink" {
  expect drag(:ruler, blank, [(10, 20)]) == blank and drag(:brush, blank, [(10, 20)]) == blank
  expect drag(:ruler, blank, [(10, 20), (90, 20), (12, 21)]) == blank
  expect drag(:bend, bridge, [(250, 103)]) == bridge
}

test "ends snap to corners and to other ends on any lap, and a nearly level line is leveled" {
  expect drag(:ruler, blank, [(653, 102), (700, 98)]) == belt_of([[(170, 100), (220, 100)]])
  expect drag(:ruler, bridge, [(350, 50), (302, 97)]).strokes[1].points[1] == point((300, 100))
}

test "a corner doesn't pull a gentle line into a steep one" {
  expect drag(:ruler, blank, [(80, 35), (175, 100)]) == belt_of([[(80, 35), (175, 100)]])
  expect drag(:ruler, blank, [(70, 35), (175, 100)]) == belt_of([[(70, 35), (170, 100)]])
}

test "nor does it for the brush, or for the line that follows a knot" {
  expect drag(:brush, blank, [(80, 35), (175, 100)]) == belt_of([[(80, 35), (175, 100)]])
  bent = belt_of([[(100, 90), (130, 90), (250, 157)]])
  expect drag(:move, bent, [(130, 90), (168, 104)])
    == belt_of([[(100, 90), (168, 104), (250, 157)]])
}

test "a line stops where the ink runs out" {
  expect drag(:ruler, belt_of([], inkwell: 50), [(10, 10), (310, 410)]).ink_used() == 50
  expect drag(:brush, belt_of([], inkwell: 50), [(10, 10), (40, 10), (400, 10), (420, 10)])
    == belt_of([[(10, 10), (60, 10)]], inkwell: 50)
}

test "a line stops short of its own next copy, and at the belt's top" {
  expect drag(:ruler, blank, [(0, 50), (900, 50)]) == belt_of([[(0, 50), (479, 50)]])
  expect drag(:ruler, blank, [(0, 250), (90, 400)]) == belt_of([[(0, 250), (90, 270)]])
}

test "the brush keeps a corner and drops a wobble" {
  expect drag(:brush, blank, [(0, 50), (20, 52), (40, 49), (60, 50), (80, 61), (100, 70)])
    == belt_of([[(0, 50), (60, 50), (100, 70)]])
}

test "the brush leaves no hook where it lands or lifts" {
  expect drag(:brush, blank, [(20, 100), (21, 105), (60, 101), (170, 105), (170, 104)])
    == belt_of([[(20, 100), (170, 100)]])
}

// The same path, from a pointer that reports every `pace` units or so.
fn paced(path: Path, pace: Int) -> Path {
  var reported: Path = [path[0]]
  for i in 1..path.size {
    (from, to) = (point(path[i - 1]), point(path[i]))
    moves = line.nearest(from.distance_to(to)).ceil_div(pace)
    for move in 1..=moves {
      at = from.toward(to, F64(move) / F64(moves))
      reported.push((at.x, at.y))
    }
  }

  reported
}

fn has_knot_near(inked: Belt, corner: (Int, Int)) -> Bool {
  inked.strokes[0].points.any(knot => knot.distance_to(point(corner)) <= 3.0)
}

test "the brush keeps a peak that the stroke comes back to" {
  path: Path = [(100, 200), (160, 240), (220, 200), (160, 200), (160, each(220, 236))]
  expect has_knot_near(drag(:brush, blank, paced(path, each(999, 5, 2, 1))), (160, 240))
}

test "moving takes a knot or else the whole stroke, and bending adds a knot" {
  expect drag(:move, bridge, [(302, 101), (322, 121)]) == belt_of([[(200, 100), (320, 120)]])
  expect drag(:move, bridge, [(250, 101), (260, -400)]) == belt_of([[(210, 0), (310, 0)]])
  expect drag(:bend, bridge, [(250, 101), (250, 80)])
    == belt_of([[(200, 100), (250, 80), (300, 100)]])
  expect drag(:move, bridge, [(250, 120), (250, 80)]) == bridge
}

test "a knot dropped on its neighbor is removed, but a stroke can't be shrunk to a dot" {
  bent = belt_of([[(200, 100), (250, 80), (300, 100)]])
  expect drag(:move, bent, [(250, 80), (298, 99)]) == bridge
  expect drag(:move, bridge, [(300, 100), (200, 100)]).ink_used() >= 6
}

test "the eraser takes every stroke that it sweeps across" {
  three = belt_of([[(200, 50), (300, 50)], [(200, 100), (300, 100)], [(200, 200), (300, 200)]])
  expect drag(:eraser, three, [(250, 150), (250, 10)]) == belt_of([[(200, 200), (300, 200)]])
}

test "a click of the eraser takes one stroke, even if the hand slips" {
  two = belt_of([[(200, 100), (300, 100)], [(200, 107), (300, 107)]])
  expect drag(:eraser, two, [(250, 100), (251, 100)]) == belt_of([[(200, 107), (300, 107)]])
}

test "the eraser reaches past the end of a line that's nearly a belt long" {
  end = each(405, 480)
  expect drag(:eraser, belt_of([[(5, 200), (end, 250)]]), [(end + 4, 250)]) == blank
}

test "a quick sweep of the eraser takes strokes that lie close together" {
  bundle = belt_of(List.filled_by(4, i => [(200, 100 + i), (300, 100 + i)]))
  expect drag(:eraser, bundle, [(250, 150), (250, 10)]) == blank
}

test "an edit on any lap changes the stroke that was taken hold of, and no other" {
  (low, high) = ([(200, 50), (300, 50)], [(200, 200), (300, 200)])
  three = belt_of([low, [(200, 100), (300, 100)], high])
  x = 480 * each(-1, 0, 3)
  expect drag(:move, three, [(x + 250, 100), (x + 260, 120)])
    == belt_of([low, [(210, 120), (310, 120)], high])
  expect drag(:move, three, [(x + 300, 100), (x + 330, 120)])
    == belt_of([low, [(200, 100), (330, 120)], high])
  expect drag(:bend, three, [(x + 250, 100), (x + 250, 80)])
    == belt_of([low, [(200, 100), (250, 80), (300, 100)], high])
  expect drag(:eraser, three, [(x + 250, 100)]) == belt_of([low, high])
}

test "of two strokes within reach, the nearer is taken" {
  (lower, upper) = ([(200, 100), (300, 100)], [(200, 107), (300, 107)])
  two = belt_of([lower, upper])
  expect drag(:move, two, [(250, 102), (250, 52)]) == belt_of([[(200, 50), (300, 50)], upper])
  expect drag(:move, two, [(300, 105), (300, 135)]) == belt_of([lower, [(200, 107), (300, 137)]])
}

test "a bend in a later part of a stroke goes between that part's knots" {
  over_the_seam = belt_of([[(440, 80), (480, 100), (540, 100)]])
  expect drag(:bend, over_the_seam, [(30, 100), (30, 120)])
    == belt_of([[(440, 80), (480, 100), (510, 120), (540, 100)]])
}

type Across = Int where 150 <= it <= 520
type Up = Int where 60 <= it <= 140
type Lap = Int where -2 <= it <= 6

test "a gesture on any copy has the same effect" (tool: Tool, path: List<(Across, Up)>, lap: Lap) {
  // The inkwell is small enough for a long gesture to run dry.
  inked = belt_of([[(200, 100), (300, 100)], [(440, 80), (480, 100), (520, 90)]], inkwell: 500)
  for press in [(200, 100), (250, 102), (500, 96)] {
    here: Path = [press] + path.map(((x, y)) => (Int(x), Int(y)))
    expect drag(tool, inked, here.map(((x, y)) => (x + 480 * lap, y))) == drag(tool, inked, here)
  }
}

type Height = Int where 90 <= it <= 110
type Heights = List<Height> where it.size <= 8
type Slip = Int where -2 <= it <= 2
type Stop = Int where 60 <= it <= 140

// The strokes at even positions lie across x = 250, and the others are well clear of it.
fn rungs(heights: Heights) -> Belt {
  belt_of(List.filled_by(heights.size, i => [
    (230 + i % 2 * 50, heights[i]),
    (270 + i % 2 * 50, 100),
  ]))
}

test "slips don't change what a click erases" (
  heights: Heights,
  y: Height,
  slips: List<(Slip, Slip)>,
) {
  still = drag(:eraser, rungs(heights), [(250, y)])
  expect still.strokes.size >= heights.size - 1
  shaky: Path = slips.map(((dx, dy)) => (250 + dx, y + dy))
  expect drag(:eraser, rungs(heights), [(250, Int(y))] + shaky) == still
}

test "a sweep at any pace erases all that it crosses, and no more" (
  heights: Heights,
  stops: List<Stop>,
) {
  between: Path = stops.map(y => (250, Int(y)))
  swept = drag(:eraser, rungs(heights), [(250, 140)] + between + [(250, 60)])
  expect swept.strokes == rungs(heights).strokes.filter(stroke => stroke.points[0].x == 280)
}

test "with any tool, a corner never makes a gentle stroke steep" {
  // Each stroke's lines are close to the limit when its loose end or knot is near the corner.
  ramp = belt_of([[(80, 40), (160, 80), (260, 164)]])
  (tool, inked, press) = each(
    (Tool.ruler, blank, (80, 36)),
    (Tool.brush, blank, (80, 36)),
    (Tool.move, ramp, (160, 80)),
    (Tool.move, belt_of([[(80, 36), (160, 80)]]), (160, 80)),
    (Tool.bend, belt_of([[(80, 40), (260, 164)]]), (170, 102)),
  )

  end = (each(165..=175), each(95..=105))
  var free = begin(tool, inked, point(press), 8.0, []) else panic("there is a stroke to hold")
  free.follow(point(end))
  if free.proposed.lines().all(line => line.is_gentle()) {
    expect drag(tool, inked, [press, end]).lines().all(line => line.is_gentle())
  }
}

type Shortfall = Int where 1 <= it <= 480
type Level = Int where 20 <= it <= 250

// The run is drawn by how far it falls short of the belt, so that long lines come up often.
test "every tool that takes hold of a line reaches as far from it, whatever its length" (
  shortfall: Shortfall,
  left_y: Level,
  right_y: Level,
  lap: Lap,
) {
  (left, right) = (point((5, left_y)), point((485 - shortfall, right_y)))
  if left.distance_to(right) < 6.0 { return }  // That's too short to be a stroke.
  inked = belt_of([[(left.x, left.y), (right.x, right.y)]])
  copies = [-480, 0, 480].map(shift => Line(left, right).shifted(shift))
  for end in [left, right] {
    for dx in -9..=9 {
      for dy in -9..=9 {
        near = end.moved(dx, dy)
        is_in_reach = copies.any(shown => shown.distance_to(near) <= 8.0)
        press = near.moved(480 * lap, 0)
        expect drag(:eraser, inked, [(press.x, press.y)]).strokes.is_empty() == is_in_reach
        expect (begin(:move, inked, press, 8.0, []) is not none) == is_in_reach

        // The knot that a bend takes hold of is beside the line itself, and not a belt away.
        if grab(inked, press, 8.0, adds_knot: true) is some(:knot(_, points, knot)) {
          expect is_in_reach and copies[1].distance_to(points[knot]) <= 8.0
        } else {
          expect not is_in_reach
        }
      }
    }
  }
}

type Aside = Int where -12 <= it <= 12
type Pace = Int where 1 <= it <= 80

test "a brushed stroke keeps every corner, however near its ends they are" (
  dx: Aside,
  dy: Aside,
  pace: Pace,
) {
  // Either way round, one end is beside a corner that's far from it along the stroke.
  path: Path = [(100, 200), (160, 240), (220, 200), (160, 180), (160 + dx, 240 + dy)]
  for way in [path, path.reversed()] {
    expect path.all(corner => has_knot_near(drag(:brush, blank, paced(way, pace)), corner))
  }
}

type Flick = Int where -6 <= it <= 6
type Flicks = List<(Flick, Flick)> where it.size <= 5

test "any flicks at a stroke's ends are smoothed away" (
  landing: Flicks,
  lifting: Flicks,
  pace: Pace,
) {
  level: Path = [(20, 200), (120, 200)]
  after_start: Path = landing.map(((dx, dy)) => (20 + dx, 200 + dy))
  before_end: Path = lifting.map(((dx, dy)) => (120 + dx, 200 + dy))
  path = level[..1] + after_start + paced(level, pace) + before_end + level[1..]
  expect drag(:brush, blank, path) == belt_of([level])
}
