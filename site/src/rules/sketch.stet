// One gesture with one tool, from the press to the release. A sketch only proposes a belt, so one
// that is interrupted can be thrown away.
import ./belt { Belt, Stroke, copy_near, stroke_through }
import ./line { Line, Point }
import ./picking { knot_at, line_at, snapped }
import ./smoothing { brushed }

pub type Tool = ruler | brush | move | bend | eraser

// What the pointer has hold of. A knot carries the points of its stroke, since bending adds one.
type Hold =
  | ruler(from: Point)
  | brush(trail: List<Point>)
  | knot(stroke: Int, points: List<Point>, knot: Int)
  | whole(stroke: Int)
  | eraser(reach: F64, last_rub: Point)

pub type Sketch {
  before: Belt,
  pub readonly proposed: Belt,
  hold: Hold,
  press: Point,
  magnets: List<Point>,
  pub readonly is_dry: Bool = false,  // Whether the pointer has gone further than the ink can.
}
  claim @proposed.inkwell == @before.inkwell

// Returns none if the tool needs a stroke, and there's none within `reach` of the press.
pub fn begin(tool: Tool, inked: Belt, press: Point, reach: F64, corners: [Point]) -> Sketch? {
  claim if result is some(begun) { begun.before == inked }

  var magnets = corners + inked.strokes.flat_map(stroke => stroke.points)
  hold: Hold = match tool {
    :ruler => :ruler(snapped(on_belt(press), magnets))
    :brush => :brush([snapped(on_belt(press), magnets)])
    :move | :bend => try grab(inked, press, reach, adds_knot: tool == :bend)
    :eraser => :eraser(reach, press)
  }

  // A knot that was its own magnet couldn't be nudged.
  if hold is :knot(_, points, knot) {
    magnets.retain(magnet => copy_near(magnet, points[knot].x) != points[knot])
  }

  var sketch = Sketch { before: inked, proposed: inked, hold, press, magnets }
  if tool == :eraser { _ = sketch.erase_nearest(press, reach) } else { sketch.follow(press) }
  sketch
}

fn on_belt(point: Point) -> Point { Point { ..point, y: point.y.clamp(0, belt.height) } }

fn grab(inked: Belt, press: Point, reach: F64, adds_knot: Bool) -> Hold? {
  if knot_at(inked, press, reach) is some(pick) {
    return :knot(pick.stroke, inked.strokes[pick.stroke].points, pick.part)
  }

  pick = try line_at(inked, press, reach)
  if not adds_knot { return :whole(pick.stroke) }
  var points = inked.strokes[pick.stroke].points
  points.insert(pick.part + 1, pick.pointer)
  :knot(pick.stroke, points, pick.part + 1)
}

pub fn Sketch.follow(edit self, pointer: Point) {
  claim @before == old @before

  match copy @hold {
    :eraser(reach, last_rub) => {
      // A hand slips a little as it clicks, and that isn't a sweep.
      if last_rub.distance_to(pointer) <= reach / 2.0 { return }
      @sweep(last_rub, pointer, reach)
      @hold = :eraser(reach, pointer)
    }
    :brush(trail) => {
      last = trail[trail.size - 1]
      reached = @stretch(last, pointer)
      if last.distance_to(reached) >= 2.0 { @hold = :brush(trail + [on_belt(reached)]) }
    }
    else => _ = @stretch(@press, pointer)
  }
}

// Goes as far from `from` toward `to` as the ink and the belt allow, and returns where that is.
fn Sketch.stretch(edit self, from: Point, to: Point) -> Point {
  @is_dry = @strokes_with(to) is some(strokes) and @before.with_strokes(strokes) is none
  var reached = from, share = 1.0, step = 1.0
  for _ in 0..12 {
    step /= 2.0
    if @belt_with(from.toward(to, share)) is some(possible) {
      @proposed = possible
      reached = from.toward(to, share)
      if share == 1.0 { break }
      share += step
    } else {
      share -= step
    }
  }

  reached
}

fn Sketch.belt_with(self, pointer: Point) -> Belt? {
  @before.with_strokes(try @strokes_with(pointer))
}

// The strokes as they would be if the pointer were let go here.
fn Sketch.strokes_with(self, pointer: Point) -> List<Stroke>? {
  (dx, dy) = (pointer.x - @press.x, pointer.y - @press.y)
  match @hold {
    :ruler(from) => @adding(@settled(leveled(pointer, other_end: from), end => [from, end]))
    :brush(trail) => @adding(@settled(on_belt(pointer), end => brushed(trail, end)))
    :knot(stroke, points, knot) => {
      if pointer == @press { return @before.strokes }
      neighbor = points[if knot == 0 { 1 } else { knot - 1 }]
      held = leveled(points[knot].moved(dx, dy), other_end: neighbor)
      @replacing(stroke, @settled(held, at => points[..knot] + [at] + points[knot + 1..]))
    }
    :whole(stroke) => {
      points = @before.strokes[stroke].points
      heights = points.map(point => point.y)
      lift = dy.clamp(-(heights.min() else 0), belt.height - (heights.max() else 0))
      @replacing(stroke, points.map(point => point.moved(dx, lift)))
    }
    :eraser(_, _) => none
  }
}

// A line that's nearly level is made so.
fn leveled(end: Point, other_end: Point) -> Point {
  if (end.y - other_end.y).abs() <= 2 { Point { ..end, y: other_end.y } } else { on_belt(end) }
}

// A stroke's points, once the one that's held has settled on a magnet, if one is near. But a magnet
// never leaves a stroke with more steep lines than it would have had.
fn Sketch.settled(self, held: Point, points_with: fn(Point) -> List<Point>) -> List<Point> {
  (free, pulled) = (points_with(held), points_with(snapped(held, @magnets)))
  if steep_lines(pulled) > steep_lines(free) { free } else { pulled }
}

// A knot that lies on its neighbor makes no line.
fn steep_lines(points: [Point]) -> Int {
  belt.lines_through(points).count(line => line.left != line.right and not line.is_gentle())
}

fn Sketch.adding(self, points: [Point]) -> List<Stroke>? {
  if belt.ink_through(points) < belt.least_ink { return @before.strokes }
  @before.strokes + [try stroke_through(points)]
}

// A knot that is dropped on its neighbor becomes one with it.
fn Sketch.replacing(self, index: Int, points: [Point]) -> List<Stroke>? {
  // Editing one stroke leaves all the others as they were.
  claim if result is some(edited) {
    edited.size == @before.strokes.size
      and every i, stroke in @before.strokes { i == index or edited[i] == stroke }
  }

  var distinct = List<Point>()
  for point in points {
    if distinct.last() != point { distinct.push(point) }
  }

  var strokes = @before.strokes
  strokes[index] = try stroke_through(distinct)
  strokes
}

// A quick sweep reports few positions, so this rubs out all that's in reach along the way.
fn Sketch.sweep(edit self, from: Point, to: Point, reach: F64) {
  rubs = line.nearest(from.distance_to(to) / reach) + 1
  for rub in 0..=rubs {
    while @erase_nearest(from.toward(to, F64(rub) / F64(rubs)), reach) {}
  }
}

// Returns false if there's no stroke in reach.
fn Sketch.erase_nearest(edit self, point: Point, reach: F64) -> Bool {
  pick = line_at(@proposed, point, reach) else return false
  var kept = @proposed.strokes
  _ = kept.remove(pick.stroke)
  @proposed = @proposed.with_strokes(kept) else panic("erasing takes no ink")
  true
}
