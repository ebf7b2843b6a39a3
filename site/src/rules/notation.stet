// Ink as it's written down: as numbers in a save or a scene's answer, and as text in a link.
import ./belt { Belt, Stroke }
import ./line { Point }

// The points of each stroke.
pub type Drawing = List<List<(Int, Int)>>

pub fn drawing_of(inked: Belt) -> Drawing {
  inked.strokes.map(stroke => stroke.points.map(point => (point.x, point.y)))
}

pub fn stroke_from(points: [(Int, Int)]) -> Stroke? {
  belt.stroke_of(points.map(((x, y)) => Point { x, y }))
}

// A drawing from outside may have been tampered with, so it has to pass the same tests as fresh
// ink.
pub fn belt_from(drawing: Drawing, inkwell: Size) -> Belt? {
  claim if result is some(inked) { inked.inkwell == inkwell and drawing_of(inked) == drawing }

  // Any belt that fits the scene is let in, just as it was.
  claim every inked: Belt {
    if inked.inkwell == inkwell and drawing_of(inked) == drawing { result == inked }
  } by {
    strokes_read_back(inked, drawing)
  }

  strokes = drawing.filter_map(points => stroke_from(points))
  if strokes.size < drawing.size { return none }
  Belt(inkwell).with_strokes(strokes)
}

pub proof fn strokes_read_back(inked: Belt, drawing: Drawing) {
  require drawing_of(inked) == drawing
  claim drawing.filter_map(points => stroke_from(points)) == inked.strokes

  prove every i, stroke in inked.strokes {
    drawing[i].map(((x, y)) => Point { x, y }) == stroke.points
  }
}

// Links once let dots in, so a bad stroke may have been saved among the player's own.
pub fn saved_belt(drawing: Drawing, inkwell: Size) -> Belt {
  Belt(inkwell).with_strokes(drawing.filter_map(points => stroke_from(points))) else Belt(inkwell)
}

// A stroke is written as "170.100.330.100", which needs no escaping in a link.
pub fn write_points(points: [(Int, Int)]) -> Text { points.map(((x, y)) => "{x}.{y}").join(".") }

pub fn read_points(text: Str) -> List<(Int, Int)>? {
  var points = List<(Int, Int)>()
  for pair in text.split('.').list().chunks(2) {
    [x, y] = pair else return none
    points.push((try x.to_int(), try y.to_int()))
  }

  points
}

// A show is written as its scene, and then each stroke after a "~".
pub fn write_show(scene_code: Str, inked: Belt) -> Text {
  ([Text(scene_code)] + drawing_of(inked).map(points => write_points(points))).join("~")
}

// Returns the scene as it's written, and the strokes.
pub fn read_show(code: Str) -> (Str, Drawing)? {
  parts = code.split('~').list()
  var drawing: Drawing = []
  for part in parts[1..] { drawing.push(try read_points(part)) }
  (parts[0], drawing)
}
