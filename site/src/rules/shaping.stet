// One gesture on a lap's land, from the press to the release. It only proposes an edit, which the
// plan may refuse.
import ./belt
import ./cutting { Span }
import ./landscape
import ./line { Line, Point }
import ./piece { Piece, Kind }
import ./plan { Edit, Plan }

// How far a piece that's placed with a click reaches to each side, and how far such a hill rises.
const half_width = 25
const usual_rise = 25

pub type LandTool = arrange | place(Kind) | dig

type Part = left_end | right_end | whole
type Hold = fresh(Kind) | placed(index: Int, before: Piece, part: Part) | ravine

pub type Shaping {
  lap: Int,
  hold: Hold,
  press: Point,
  pointer: Point,
  pull: Int,  // How far a magnet pulls, and how far a click may slip.
  magnets: List<Point>,
  is_dragging: Bool = false,
}

// Returns none if there's no piece to arrange within `reach` of the press. Where two meet, the
// `chosen` one is taken.
pub fn begin(
  planned: Plan,
  lap: Int,
  tool: LandTool,
  chosen: Int?,
  press: Point,
  reach: Int,
  pull: Int,
) -> Shaping? {
  hold: Hold = match tool {
    :place(kind) => :fresh(kind)
    :dig => :ravine
    :arrange => {
      index = try piece_at(planned.laps[lap], chosen, press, reach)
      piece = planned.laps[lap][index]
      :placed(index, piece, part_at(piece, press, reach))
    }
  }

  held: Int? = if hold is :placed(index, _, _) { index } else { none }
  Shaping { lap, hold, press, pointer: press, pull, magnets: magnets_of(planned, lap, held) }
}

// The corners of this lap's ground, and of the ground that it meets at each seam.
fn magnets_of(planned: Plan, lap: Int, held: Int?) -> List<Point> {
  var magnets = List<Point>()
  for other_lap, pieces in planned.laps {
    for index, piece in pieces {
      if not piece.is_ground() or (other_lap == lap and index == held) { continue }
      for corner in [piece.left(), piece.right()] {
        shifted = corner.moved((other_lap - lap) * belt.length, 0)
        if 0 <= shifted.x <= belt.length { magnets.push(shifted) }
      }
    }
  }

  magnets
}

fn piece_at(pieces: [Piece], chosen: Int?, press: Point, reach: Int) -> Int? {
  List
    .filled_by(pieces.size, index => index)
    .filter(index => gap_to(pieces[index], press) <= reach)
    .min_by(index => {
      piece = pieces[index]
      is_on_end = [piece.left(), piece.right()].any(end => end.distance_to(press) <= F64(reach))
      is_favored = is_on_end and (index == chosen or piece.kind() == :lantern)
      (not is_favored, gap_to(piece, press), piece.is_ground())
    })
}

// How far the point is from all that the piece fills, along the lap or up it.
fn gap_to(piece: Piece, point: Point) -> Int {
  (left, right) = (piece.left(), piece.right())
  x = point.x.clamp(left.x, right.x)
  y = match piece.kind() {
    :flat | :hill => min(point.y, left.y + (right.y - left.y) * (x - left.x) / (right.x - left.x))
    :doorway | :crag => max(point.y, left.y)
    :brambles => point.y.clamp(left.y, left.y + landscape.bramble_height)
    :lantern => left.y
  }

  max((point.x - x).abs(), (point.y - y).abs())
}

// However narrow a piece is, it has a middle to move it by.
fn part_at(piece: Piece, press: Point, reach: Int) -> Part {
  if piece.kind() == :lantern { return :whole }
  (left, right) = (piece.left().x, piece.right().x)
  grip = min(reach, (right - left) / 4)
  if press.x <= left + grip { return :left_end }
  if press.x >= right - grip { :right_end } else { :whole }
}

pub fn Shaping.follow(edit self, pointer: Point) {
  @pointer = pointer
  if max((pointer.x - @press.x).abs(), (pointer.y - @press.y).abs()) > @pull { @is_dragging = true }
}

// The edit that would be made if the pointer were let go now.
pub fn Shaping.proposed(self) -> Edit {
  (dx, dy) = (@pointer.x - @press.x, @pointer.y - @press.y)
  match @hold {
    :fresh(kind) => :place(@lap, @drawn(kind))
    :placed(index, before, _) if not @is_dragging => :reshape(@lap, index, before)
    :placed(index, before, :whole) => :reshape(@lap, index, @carried(before, dx, dy))
    :placed(index, before, end) => :reshape(@lap, index, @resized(before, end, dx, dy))
    :ravine => :dig(@lap, @dug())
  }
}

// A click has no width, even if it slips, and so it digs nothing.
fn Shaping.dug(self) -> Span {
  last = if @is_dragging { @pointer } else { @press }
  Span(@settled_along(@press.x), @settled_along(last.x))
}

fn Shaping.drawn(self, kind: Kind) -> Piece {
  if kind == :lantern { return kind.between(@pointer, @pointer) }
  (first, last) = if @is_dragging {
    (@press, if kind == :hill { @pointer } else { Point { ..@pointer, y: @press.y } })
  } else {
    (@press.moved(-half_width, 0), @press.moved(half_width, usual_rise))
  }

  edge = Line(@settled(kind, first), @settled(kind, last))
  kind.between(edge.left, edge.right)
}

fn Shaping.carried(self, before: Piece, dx: Int, dy: Int) -> Piece {
  (kind, left, right) = (before.kind(), before.left().moved(dx, dy), before.right().moved(dx, dy))

  // The piece keeps its shape, so a magnet pulls on its right end only if none has its left.
  (by_left, by_right) = (@settled(kind, left), @settled(kind, right))
  along = dx + if by_left.x != left.x { by_left.x - left.x } else { by_right.x - right.x }
  up = dy + if by_left.y != left.y { by_left.y - left.y } else { by_right.y - right.y }

  // A drag that's nearly upright is made so, since ground that's hemmed in can still be raised.
  slide = if @pull > 0 and 5 * dx.abs() <= dy.abs() { 0 } else { along }
  kind.between(before.left().moved(slide, up), before.right().moved(slide, up))
}

// The end of a level piece only slides along, and the end of a hill goes up and down too.
fn Shaping.resized(self, before: Piece, part: Part, dx: Int, dy: Int) -> Piece {
  (kind, left, right) = (before.kind(), before.left(), before.right())
  end = if part == :left_end { left } else { right }
  settled = @settled(kind, end.moved(dx, dy))
  moved = if kind == :hill { settled } else { Point { ..settled, y: end.y } }
  if part == :left_end { kind.between(moved, right) } else { kind.between(left, moved) }
}

// An end is drawn to the seams and the ground's corners, and to the ground's height unless it's
// overhead.
fn Shaping.settled(self, kind: Kind, point: Point) -> Point {
  if kind == :lantern { return point }
  x = @settled_along(point.x)
  if kind is :doorway | :crag { return Point { ..point, x } }
  Point { x, y: @pulled(point.y, @magnets.map(magnet => magnet.y)) }
}

fn Shaping.settled_along(self, x: Int) -> Int {
  @pulled(x, @magnets.map(magnet => magnet.x) + [0, belt.length])
}

fn Shaping.pulled(self, figure: Int, magnets: [Int]) -> Int {
  near = magnets.filter(magnet => (magnet - figure).abs() <= @pull)
  near.min_by(magnet => (magnet - figure).abs()) else figure
}
