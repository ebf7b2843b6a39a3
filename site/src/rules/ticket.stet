// A show, written out so that it can be sent to a friend in a link.
import ./belt { Belt }
import ./progress { Drawing, belt_from, drawing_of }
import ./scenes

pub data Ticket { scene_index: Int, inked: Belt }

// As in "ravine~170.100.330.100", with a "~" before each stroke. None of it needs escaping in a
// link.
pub fn Ticket.code(self) -> Text {
  strokes = drawing_of(@inked).map(points => write_points(points))
  ([scenes.all[@scene_index].id] + strokes).join("~")
}

pub fn read(code: Str) -> Ticket? {
  // It would take trillions of strokes for their ink to overflow a sum.
  claim never panics except [prelude.Slice.sum]
  claim if result is some(sent) {
    0 <= sent.scene_index < scenes.all.size
      and sent.inked.inkwell == scenes.all[sent.scene_index].inkwell
  }

  parts = code.split('~').list()
  scene_index = try scenes.all.find_where(played => played.id == parts[0])
  var drawing: Drawing = []
  for part in parts[1..] { drawing.push(try read_points(part)) }
  Ticket { scene_index, inked: try belt_from(drawing, scenes.all[scene_index]) }
}

pub fn write_points(points: [(Int, Int)]) -> Text { points.map(((x, y)) => "{x}.{y}").join(".") }

pub fn read_points(text: Str) -> List<(Int, Int)>? {
  var points = List<(Int, Int)>()
  for pair in text.split('.').list().chunks(2) {
    [x, y] = pair else return none
    points.push((try x.to_int(), try y.to_int()))
  }

  points
}
