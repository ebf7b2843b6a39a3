test "a hill's cut end is rounded toward the height of that part's other end" {
  expect Span(115, 155).cut_from([:hill(100, 200, 100, 170)])
    == [:hill(100, 115, 100, 110), :hill(155, 200, 139, 170)]
  expect Span(115, 155).cut_from([:hill(100, 200, 100, 30)])
    == [:hill(100, 115, 100, 90), :hill(155, 200, 61, 30)]
  expect Span(110, 150).cut_from([:hill(100, 200, 100, 170)])
    == [:hill(100, 110, 100, 107), :hill(150, 200, 135, 170)]
}

test "ground that only touches the span stays, and so does all that isn't ground" {
  kept: List<Piece> = [
    :flat(0, 100, 90), :hill(200, 300, 90, 120), :doorway(90, 130, 150), :crag(120, 180, 170),
    :brambles(150, 260, 90), :lantern(150, 120),
  ]

  expect Span(100, 200).cut_from(kept + [:flat(100, 200, 60)]) == kept
}

// A cut end's height, worked out slowly. It moves a unit at a time from the end that's kept,
// for as long as it doesn't pass the hill's own.
fn slow_height(piece: Piece, x: Int, kept_height: Int) -> Int {
  (left, right) = (piece.left(), piece.right())
  run = right.x - left.x
  exact = left.y * (right.x - x) + right.y * (x - left.x)  // This is `run` times the height.
  var height = kept_height
  while (height + 1) * run <= exact { height += 1 }
  while (height - 1) * run >= exact { height -= 1 }
  height
}

// Goes along the piece a unit at a time, and makes a part of each run of units outside the span.
fn slow_remains(piece: Piece, from: Int, to: Int) -> List<Piece> {
  (left, right) = (piece.left(), piece.right())
  var runs = List<(Int, Int)>()
  for x in left.x..right.x {
    if from <= x < to { continue }
    if runs.last()?.1 == x { runs[runs.size - 1].1 = x + 1 } else { runs.push((x, x + 1)) }
  }

  runs.map(((start, end)) => {
    kept_height = if start == left.x { left.y } else { right.y }
    (first, last) = (slow_height(piece, start, kept_height), slow_height(piece, end, kept_height))
    piece.kind().between(Point { x: start, y: first }, Point { x: end, y: last })
  })
}

type Along = Int where 0 <= it <= 480
type Height = Int where 20 <= it <= 230

test "a cut matches a slow model" (a: Along, b: Along, c: Along, d: Along, y: Height, z: Height) {
  if a == b or c == d { return }
  pieces: List<Piece> = [:flat(min(a, b), max(a, b), y), :hill(min(a, b), max(a, b), y, z)]
  for piece in pieces {
    expect Span(c, d).cut_from([piece]) == slow_remains(piece, min(c, d), max(c, d))
  }
}
