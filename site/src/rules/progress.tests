import ./samples { belt_of }
import ./scenes

test "each scene's ink reads back from JSON as it was kept" {
  var progress = Progress()
  belts = scenes.all.map(played => belt_of(played.answer, inkwell: played.inkwell))
  for i, played in scenes.all { expect progress.keep(played, Belt(played.inkwell), belts[i]) }
  read_back = json.decode<Progress>(json.encode(progress))
  expect scenes.all.map(played => read_back.belt_for(played)) == belts
}

test "a dot that was saved from a link is left out, and the player's own strokes are kept" {
  saved = json.decode<Progress>(
    `{"scenes":{"ravine":{"strokes":[[[50,110],[50,110]],[[170,100],[330,100]]]}}}`
  )
  expect drawing_of(saved.belt_for(scenes.all[0])) == [[(170, 100), (330, 100)]]
}

fn read(text: Str) -> Progress { read_save(text) else panic("the save is lost") }

// The second scene's count is `written`, which should read as `stars`.
fn check_saved_count(written: Str, stars: Int) {
  works = [("ravine", "2"), ("doorway", written), ("seam", "1")].map(((id, count)) => {
    "\"{id}\":\{\"stars\":{count},\"strokes\":[[[0,9],[50,9]]]}"
  })

  var progress = read("\{\"scenes\":\{{works.join(",")}}}")
  expect scenes.all[..3].map(played => Int(progress.stars_for(played.id))) == [2, stars, 1]

  // It doesn't stand in the way of new stars, or spoil the next save.
  progress.award("doorway", 1)
  saved = read(json.encode(progress))
  expect scenes.all[..3].map(played => Int(saved.stars_for(played.id))) == [2, max(stars, 1), 1]
  expect scenes.all[..3].all(played => saved.belt_for(played).ink_used() == 50)
}

test "any saved count outside 0 to 3 reads as 0, and costs nothing else" (count: Int) {
  for near in [count, count % 5] {
    check_saved_count("{near}", if 0 <= near <= 3 { near } else { 0 })
  }
}

test "so does a count that no Int can hold, or that isn't a number" {
  check_saved_count(each("99999999999999999999", "-1e999", "3.5", "1.5", "null", `"3"`, "[3]"), 0)
  check_saved_count("3.0", 3)
}

test "stars are saved as a plain number, which may be left out" {
  saved = `{"scenes":{"ravine":{"strokes":[],"stars":3}}}`
  expect json.encode(read(saved)) == saved
  expect read(`{"scenes":{"ravine":{}}}`).stars_for("ravine") == 0
}

// The save of three scenes, with `written` as all of the second's.
fn read_with_second(written: Str) -> Progress {
  sound = `{"strokes":[[[0,9],[50,9]]],"stars":2}`
  read("\{\"scenes\":\{\"ravine\":{sound},\"doorway\":{written},\"seam\":{sound}}}")
}

test "anything unreadable in one scene's save costs the others nothing" {
  deep = "[".repeat(2000) + "]".repeat(2000)
  saved = read_with_second(
    each("7", "null", `"x"`, "[]", `{"strokes":7}`, `{"strokes":[],"strokes":[]}`, deep)
  )
  expect scenes.all[..3].map(played => Int(saved.stars_for(played.id))) == [2, 0, 2]
  expect scenes.all[..3].map(played => saved.belt_for(played).ink_used()) == [50, 0, 50]
}

test "an unreadable stroke costs only itself" {
  bad = each("[[1.5,9],[50,9]]", "[[0],[50,9]]", "null", `[["0",9],[50,9]]`, "[[1e99,9],[5,9]]")
  saved = read_with_second("\{\"strokes\":[{bad},[[0,9],[30,9]]],\"stars\":3}")
  expect saved.stars_for("doorway") == 3 and saved.belt_for(scenes.all[1]).ink_used() == 30
}

test "a sound save reads just as it was written, whole or a part at a time" (
  drawing: Drawing,
  count: Stars,
) {
  saved = Progress {
    scenes: Map.of(["seam"], id => (Text(id), Attempt { strokes: drawing, stars: count })),
  }

  expect read_save(json.encode(saved)) == saved and read_damaged(json.encode(saved)) == saved
}
