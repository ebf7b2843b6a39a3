import ./line { Point }
import ./samples { belt_of }
import ./sketch { Tool }

test "every scene's answer reads back from its ticket" {
  for scene_index, played in scenes.all {
    ticket = Ticket { scene_index, inked: belt_of(played.answer, inkwell: played.inkwell) }
    expect read(ticket.code()) == ticket
  }
}

test "a ticket can hold an empty belt, or a stroke that runs back over the seam" {
  expect ["seam", "seam~20.100.-30.90~1.2.30.4"].all(code => read(code)?.code() == code)
}

test "a torn ticket is refused" {
  expect read(each("", "nowhere", "ravine~", "ravine~1.2.3", "ravine~1.2.x.4", "ravine~0.9.400.9"))
    is none
}

test "a link can't hold ink that couldn't have been drawn" {
  dot = "~50.110.50.110"
  expect read("ravine" + dot) is none and read("ravine" + dot.repeat(1500)) is none
  expect read("ravine~50.110.50.110.90.110") is none
  expect read("ravine~50.110.55.110") is none and read("ravine~50.110.56.110") is not none
}

test "the inkwell bounds how many strokes a link holds" {
  dash = "~50.200.56.200"
  expect read("ravine" + dash.repeat(53))?.inked.ink_used() == 318
  expect read("ravine" + dash.repeat(54)) is none
}

// On so coarse a grid, gestures often land on one another's strokes, and come back to their starts.
type Column = Int where 0 <= it <= 6
type Row = Int where 0 <= it <= 3
type Nudge = Int where -3 <= it <= 3
type Trail = List<(Column, Row, Nudge)> where 1 <= it.size <= 6
type Gestures = List<(Tool, Trail)> where it.size <= 10

test "whatever the tools draw reads back from its link" (gestures: Gestures) {
  var inked = Belt(scenes.all[0].inkwell)
  for (tool, trail) in gestures {
    path = trail.map(((column, row, nudge)) => Point { x: 420 + 20 * column + nudge, y: 15 * row })
    var drawn = sketch.begin(tool, inked, path[0], 8.0, []) else continue
    for point in path[1..] { drawn.follow(point) }
    inked = drawn.proposed
    sent = Ticket { scene_index: 0, inked }
    expect read(sent.code()) == sent
  }
}

test "a link is refused if its numbers are huge, or it has more points than a stroke can" {
  huge = ["9223372036854775807", "-9223372036854775808", "99999999999999999999"]
  expect huge.all(x => read("ravine~{x}.0.9.0") is none and read("ravine~0.{x}.9.0") is none)
  expect read("ravine~0.9.1.9" + ".0.9.1.9".repeat(99))?.inked.ink_used() == 199
  expect read("ravine~0.9.1.9" + ".0.9.1.9".repeat(99) + ".0.9") is none
}
