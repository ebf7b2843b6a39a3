fn line(x1: Int, y1: Int, x2: Int, y2: Int) -> Line {
  Line(Point { x: x1, y: y1 }, Point { x: x2, y: y2 })
}

fn heights_at(drawn: Line, x: Int) -> (Int, Int)? {
  drawn.solid_at(x, :ink).map(solid => (solid.bottom, solid.top))
}

test "a gentle line is a thin surface from one end to the other" {
  ramp = line(40, 20, 10, 10)
  expect heights_at(ramp, 10) == (1000, 1000) and heights_at(ramp, 40) == (2000, 2000)
  expect heights_at(ramp, 11) == (1033, 1033)
  expect heights_at(ramp, 9) is none and heights_at(ramp, 41) is none
}

test "a steep line leaves no gap between its columns" {
  steep = line(10, 100, 12, 0)
  expect heights_at(steep, 11) == (5000, 5000) and heights_at(steep, 12) == (0, 0)
  expect [10, 11, 12].map(x => steep.solid_at(x, :ink)?.behind) == [none, some(10_000), some(5000)]
  expect heights_at(line(5, 80, 5, 20), 5) == (2000, 8000)
}

test "ink is the length, rounded up" {
  expect line(0, 0, 30, 40).ink() == 50 and line(0, 0, 30, 41).ink() == 51
  expect line(3, 3, 3, 3).ink() == 0
}

test "degrees are measured from level, uphill or down" {
  expect line(0, 0, 9, 0).degrees() == 0 and line(0, 9, 9, 0).degrees() == 45
  expect line(0, 0, 0, 9).degrees() == 90 and line(0, 0, 10, 7).degrees() == 35
}

test "the distance to a line is to its nearest part" {
  level = line(0, 0, 100, 0)
  expect level.distance_to(Point { x: 50, y: 7 }) == 7.0
  expect level.distance_to(Point { x: 103, y: -4 }) == 5.0
}

test "a falling line's height is rounded down too, and a steep one is a point at its first column" {
  expect heights_at(line(10, 20, 40, 10), 11) == (1966, 1966)
  expect heights_at(line(10, 100, 12, 0), 10) == (10_000, 10_000)
}
