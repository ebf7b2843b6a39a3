// Cuts a stretch out of a lap's ground, to leave a ravine or to make room for new ground.
import ./line { Point }
import ./piece { Piece }

// A stretch of a lap, which is the same whichever end it was measured from.
pub type Span { pub readonly from: Int, pub readonly to: Int }
  claim @from <= @to

pub fn Span.new(one: Int, other: Int) -> Span {
  claim (result.from, result.to) == (one, other) or (result.from, result.to) == (other, one)

  Span { from: min(one, other), to: max(one, other) }
}

// What a cut has to do to a lap, in the player's terms.
pub spec fn is_cut(before: [Piece], after: [Piece], from: Int, to: Int) -> Bool {
  (every piece in before {
    if is_spared(piece, from, to) { after.has(piece) }
  })
    and after.filter(part => not part.is_ground()) == before.filter(piece => not piece.is_ground())
    and (every part in after { is_spared(part, from, to) })
    and (every part in after {
      any piece in before { is_remnant(part, piece, from, to) }
    })
    and every x: Int {
      if x < from or to <= x { has_ground(after, x) == has_ground(before, x) }
    }
}

pub spec fn is_spared(piece: Piece, from: Int, to: Int) -> Bool {
  not piece.is_ground() or piece.right().x <= from or to <= piece.left().x
}

spec fn has_ground(lap: [Piece], x: Int) -> Bool {
  any piece in lap { piece.is_ground() and piece.left().x <= x < piece.right().x }
}

// A part is the whole piece, or runs from one of the piece's own ends to the cut.
spec fn is_remnant(part: Piece, piece: Piece, from: Int, to: Int) -> Bool {
  if is_spared(piece, from, to) { return part == piece }
  (left, right, first, last) = (piece.left(), piece.right(), part.left(), part.right())
  part.kind() == piece.kind()
    and ((first == left and last.x == from and is_rounded(left, right, last))
      or (last == right and first.x == to and is_rounded(right, left, first)))
}

// The cut end is less than a unit from the old slope, on the side of the kept end's height.
spec fn is_rounded(kept: Point, lost: Point, end: Point) -> Bool {
  (run, rise) = ((lost.x - kept.x).abs(), end.y - kept.y)
  exact = (lost.y - kept.y) * (end.x - kept.x).abs()  // This is `run` times the true rise.
  if exact >= 0 {
    rise * run <= exact < (rise + 1) * run
  } else {
    (rise - 1) * run < exact <= rise * run
  }
}

spec fn is_no_steeper(part: Piece, piece: Piece) -> Bool {
  (part.right().y - part.left().y).abs() * (piece.right().x - piece.left().x)
    <= (piece.right().y - piece.left().y).abs() * (part.right().x - part.left().x)
}

// Ground that only touches an end of the span isn't cut.
pub fn Span.cuts(self, piece: Piece) -> Bool {
  piece.is_ground() and piece.left().x < @to and @from < piece.right().x
}

// The lap without its ground in the span. The parts of a piece take that piece's place in the list.
pub fn Span.cut_from(self, lap: [Piece]) -> List<Piece> {
  claim is_cut(lap, result, @from, @to)

  var rest = List<Piece>()
  for i, piece in lap {
    invariant is_cut(lap[..i], rest, @from, @to)

    rest.append(@remains_of(piece))
  }

  rest
}

fn Span.remains_of(self, piece: Piece) -> List<Piece> {
  claim is_cut([piece], result, @from, @to)

  // A hill that he could walk never leaves a part that stops him.
  claim every part in result { is_no_steeper(part, piece) }

  if not @cuts(piece) { return [piece] }
  (kind, left, right) = (piece.kind(), piece.left(), piece.right())
  var parts = List<Piece>()
  if left.x < @from { parts.push(kind.between(left, cut_end(left, right, @from))) }
  if @to < right.x { parts.push(kind.between(cut_end(right, left, @to), right)) }
  parts
}

// The point at x of a slope that keeps one end. Division rounds toward 0, and so toward that end's
// height.
fn cut_end(kept: Point, lost: Point, x: Int) -> Point {
  claim result.x == x and is_rounded(kept, lost, result)

  Point { x, y: kept.y + (lost.y - kept.y) * (x - kept.x).abs() / (lost.x - kept.x).abs() }
}
