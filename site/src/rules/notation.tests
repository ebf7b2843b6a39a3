import ./journey
import ./scenes

test "a drawing that breaks the rules is refused" {
  expect belt_from([[(0, 100), (320, 100)]], 320) is not none
  expect belt_from([[(0, 100), (321, 100)]], 320) is none
  expect belt_from([[(0, 100)]], 320) is none
  expect belt_from([[(Int.min_value(), 0), (Int.max_value(), 0)]], 320) is none
}

test "any drawing is either refused or can be walked" (drawing: Drawing) {
  inked = belt_from(drawing, scenes.all[0].inkwell) else return
  expect journey.travel(scenes.all[0].land, inked).path.size > 0
}
