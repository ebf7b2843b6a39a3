import ./journey
import ./scenes

test "each scene's ink reads back from JSON as it was kept" {
  var progress = Progress()
  belts = scenes.all.map(played => belt_from(played.answer, played) else panic("an answer fits"))
  for i, played in scenes.all { expect progress.keep(played, Belt(played.inkwell), belts[i]) }
  read_back = json.decode<Progress>(json.encode(progress))
  expect scenes.all.map(played => read_back.belt_for(played)) == belts
}

test "a drawing that breaks the rules is refused" {
  first = scenes.all[0]
  expect belt_from([[(0, 100), (320, 100)]], first) is not none
  expect belt_from([[(0, 100), (321, 100)]], first) is none
  expect belt_from([[(0, 100)]], first) is none
  expect belt_from([[(Int.min_value(), 0), (Int.max_value(), 0)]], first) is none
}

test "any drawing is either refused or can be walked" (drawing: Drawing) {
  inked = belt_from(drawing, scenes.all[0]) else return
  expect journey.travel(scenes.all[0].land, inked).path.size > 0
}

test "a dot that was saved from a link is left out, and the player's own strokes are kept" {
  saved = json.decode<Progress>(
    `{"scenes":{"ravine":{"strokes":[[[50,110],[50,110]],[[170,100],[330,100]]]}}}`
  )
  expect drawing_of(saved.belt_for(scenes.all[0])) == [[(170, 100), (330, 100)]]
}
