import ./belt { Belt }
import ./journey { Journey, travel }

fn attempt(played: Scene, strokes: List<List<(Int, Int)>>) -> (Belt, Journey) {
  drawn = Scene { ..played, answer: strokes }.answer_strokes()
  inked = Belt(played.inkwell).with_strokes(drawn) else panic("too much ink")
  (inked, travel(played.land, inked))
}

fn stars_for(played: Scene, strokes: List<List<(Int, Int)>>) -> Int {
  (inked, walked) = attempt(played, strokes)
  played.stars(inked, walked)
}

fn lap_reached(played: Scene, strokes: List<List<(Int, Int)>>) -> Int? {
  (_, walked) = attempt(played, strokes)
  if walked.is_home() { none } else { walked.last_lap() + 1 }
}

test "every scene's answer earns three stars" {
  expect all.map(played => stars_for(played, played.answer)) == [3, 3, 3, 3, 3, 3, 3, 3]
}

test "no scene can be walked without ink" {
  expect all.all(played => lap_reached(played, []) == some(1))
}

test "each scene is saved under its own name" {
  expect Set.of(all.map(played => played.id)).size == all.size
}

test "the obvious line for the first lap fails as each story says" {
  expect lap_reached(ravine, [[(170, 100), (270, 100)]]) == some(2)
  expect lap_reached(doorway, [[(170, 130), (320, 130)]]) == some(2)
  expect lap_reached(seam, [[(410, 105), (540, 105)]]) == some(1)
  expect lap_reached(cliff, [[(150, 60), (250, 125)]]) == some(2)
  expect lap_reached(tunnel, [[(110, 150), (370, 150)]]) == some(2)
}

test "a missed lantern costs two stars, and extra ink costs one" {
  expect stars_for(ravine, [[(160, 100), (330, 100)]]) == 3
  expect stars_for(ravine, [[(159, 100), (330, 100)]]) == 2
  expect stars_for(ravine, [[(170, 70), (225, 70), (270, 100), (330, 100)]]) == 1
}
