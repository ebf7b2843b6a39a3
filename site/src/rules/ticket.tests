test "every scene's answer reads back from its ticket" {
  for scene_index, played in scenes.all {
    ticket = Ticket {
      scene_index,
      inked: belt_from(played.answer, played) else panic("an answer fits"),
    }

    expect read(ticket.code()) == ticket
  }
}

test "a ticket can hold an empty belt, or a stroke that runs back over the seam" {
  expect ["seam", "seam~20.100.-30.90~1.2.30.4"].all(code => read(code)?.code() == code)
}

test "a torn ticket is refused" {
  expect read(each("", "nowhere", "ravine~", "ravine~1.2.3", "ravine~1.2.x.4", "ravine~0.9.400.9"))
    is none
}

test "a link can't hold ink that couldn't have been drawn" {
  dot = "~50.110.50.110"
  expect read("ravine" + dot) is none and read("ravine" + dot.repeat(1500)) is none
  expect read("ravine~50.110.50.110.90.110") is none
  expect read("ravine~50.110.55.110") is none and read("ravine~50.110.56.110") is not none
}

test "the inkwell bounds how many strokes a link holds" {
  dash = "~50.200.56.200"
  expect read("ravine" + dash.repeat(53))?.inked.ink_used() == 318
  expect read("ravine" + dash.repeat(54)) is none
}
