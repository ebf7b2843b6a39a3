// A puzzle, or a show of one, written out whole so that it can be sent in a link.
import codec
import ./belt { Belt }
import ./notation { Drawing, read_points, write_points }
import ./piece { Piece }
import ./plan { Lap, plan_of }
import ./puzzle { Puzzle, puzzle_from }
import ./scene { Backdrop }

// As in "4869_noon_lap-g.0.90.100-g.150.480.100_lap-g.0.480.100_90.100.150.100": the title in hex,
// the backdrop, each lap with its pieces, and each stroke of the answer. None of it needs escaping.
pub fn code_of(sent: Puzzle) -> Text {
  heading: List<Text> = [codec.hex(sent.plan.title), sent.plan.backdrop.name]
  laps = sent.plan.laps.map(lap => "lap" + lap.map(piece => "-" + write_piece(piece)).join(""))
  (heading + laps + sent.scene.answer.map(points => write_points(points))).join("_")
}

fn write_piece(piece: Piece) -> Text {
  match piece {
    :flat(from, to, height) => "g.{from}.{to}.{height}"
    :hill(from, to, first, last) => "h.{from}.{to}.{first}.{last}"
    :doorway(from, to, lintel) => "d.{from}.{to}.{lintel}"
    :crag(from, to, underside) => "c.{from}.{to}.{underside}"
    :brambles(from, to, roots) => "b.{from}.{to}.{roots}"
    :lantern(x, y) => "l.{x}.{y}"
  }
}

pub fn read(code: Str) -> Puzzle? {
  parts = code.split('_').list()
  [title, backdrop, ..] = parts else return none
  var laps = List<Lap>(), answer: Drawing = []
  for part in parts[2..] {
    if part.starts_with("lap") {
      laps.push(try read_lap(part))
    } else {
      answer.push(try read_points(part))
    }
  }

  title_bytes = try codec.from_hex(title)
  planned = plan_of(try title_bytes.utf8(), try Backdrop.from_name(backdrop), laps) catch _ {
    return none
  }

  puzzle_from(planned, answer)
}

// The pieces are sorted, since the order that they were placed in doesn't make another puzzle.
fn read_lap(text: Str) -> Lap? {
  words = text.split('-').list()
  if words[0] != "lap" { return none }
  var pieces = List<Piece>()
  for word in words[1..] { pieces.push(try read_piece(word)) }
  pieces.sorted_by(piece => {
    (Int(piece.kind()), piece.left().x, piece.left().y, piece.right().x, piece.right().y)
  })
}

fn read_piece(text: Str) -> Piece? {
  words = text.split('.').list()
  var figures = List<Int>()
  for word in words[1..] { figures.push(try word.to_int()) }
  match (words[0], figures[..]) {
    ("g", [from, to, height]) => :flat(from, to, height)
    ("h", [from, to, first, last]) => :hill(from, to, first, last)
    ("d", [from, to, lintel]) => :doorway(from, to, lintel)
    ("c", [from, to, underside]) => :crag(from, to, underside)
    ("b", [from, to, roots]) => :brambles(from, to, roots)
    ("l", [x, y]) => :lantern(x, y)
    else => none
  }
}

// A show is written as a ticket is, with the whole puzzle in place of a scene's name.
pub fn show_code(played: Puzzle, inked: Belt) -> Text {
  notation.write_show(code_of(played), inked)
}

pub fn read_show(code: Str) -> (Puzzle, Belt)? {
  claim if result is some((played, inked)) { inked.inkwell == played.scene.inkwell }

  (puzzle_code, drawing) = try notation.read_show(code)
  played = try read(puzzle_code)
  inked = try notation.belt_from(drawing, played.scene.inkwell)
  (played, inked)
}
