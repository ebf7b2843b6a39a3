// Cuts a stretch out of a lap's ground, to leave a ravine or to make room for new ground.
import ./feature { Feature }
import ./line { Point }

// A stretch of a lap, which is the same whichever end it was measured from.
pub type Span { pub readonly from: Int, pub readonly to: Int }
  claim @from <= @to

pub fn Span.new(one: Int, other: Int) -> Span {
  Span { from: min(one, other), to: max(one, other) }
}

// Ground that only touches an end of the span isn't cut.
pub fn Span.cuts(self, piece: Feature) -> Bool {
  piece.is_ground() and piece.left().x < @to and @from < piece.right().x
}

// The lap without its ground in the span. The parts of a piece take that piece's place in the list.
pub fn Span.cut_from(self, lap: [Feature]) -> List<Feature> {
  lap.flat_map(piece => @remains_of(piece))
}

fn Span.remains_of(self, piece: Feature) -> List<Feature> {
  if not @cuts(piece) { return [piece] }
  (kind, left, right) = (piece.kind(), piece.left(), piece.right())
  var parts = List<Feature>()
  if left.x < @from { parts.push(kind.between(left, cut_end(left, right, @from))) }
  if @to < right.x { parts.push(kind.between(cut_end(right, left, @to), right)) }
  parts
}

// The point at x of a slope that keeps one end. Division rounds toward 0, and so toward that end's
// height.
fn cut_end(kept: Point, lost: Point, x: Int) -> Point {
  Point { x, y: kept.y + (lost.y - kept.y) * (x - kept.x).abs() / (lost.x - kept.x).abs() }
}
