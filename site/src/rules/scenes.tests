import ./belt { Belt }
import ./journey { Journey, travel }
import ./line { Point }
import ./notation { Drawing }
import ./pose
import ./report
import ./samples { belt_of }
import ./tune

fn attempt(played: Scene, strokes: Drawing) -> (Belt, Journey) {
  inked = belt_of(strokes, inkwell: played.inkwell)
  (inked, travel(played.land, inked))
}

fn stars_for(played: Scene, strokes: Drawing) -> Int {
  (inked, walked) = attempt(played, strokes)
  played.stars(inked, walked)
}

fn lap_reached(played: Scene, strokes: Drawing) -> Int? {
  (_, walked) = attempt(played, strokes)
  if walked.is_home() { none } else { walked.last_lap() + 1 }
}

test "every scene's answer earns three stars" {
  expect all.map(played => stars_for(played, played.answer)) == [3, 3, 3, 3, 3, 3, 3, 3]
}

test "no scene can be walked without ink" {
  expect all.all(played => lap_reached(played, []) == some(1))
}

test "every cottage stands on level ground, as the light table's mark takes for granted" {
  for played in all {
    ground = played.land.ground_in_hundredths(played.land.home())
    expect ground is not none
    for x in played.land.home()..=played.land.end() {
      expect played.land.ground_in_hundredths(x) == ground
    }
  }
}

test "each scene is saved under its own name" {
  expect Set.of(all.map(played => played.id)).size == all.size
}

test "the obvious line for the first lap fails as each story says" {
  expect lap_reached(ravine, [[(170, 100), (270, 100)]]) == some(2)
  expect lap_reached(doorway, [[(170, 130), (320, 130)]]) == some(2)
  expect lap_reached(seam, [[(410, 105), (540, 105)]]) == some(1)
  expect lap_reached(cliff, [[(150, 60), (250, 125)]]) == some(2)
  expect lap_reached(tunnel, [[(110, 150), (370, 150)]]) == some(2)
}

test "a missed lantern costs two stars, and extra ink costs one" {
  expect stars_for(ravine, [[(160, 100), (330, 100)]]) == 3
  expect stars_for(ravine, [[(159, 100), (330, 100)]]) == 2
  expect stars_for(ravine, [[(170, 70), (225, 70), (270, 100), (330, 100)]]) == 1
}

test "coming down to his door earns stars, and passing over it earns none" {
  expect stars_for(ravine, ravine.answer + [[(320, 140), (440, 140)]]) == 2
  expect stars_for(ravine, ravine.answer + [[(320, 140), (470, 140)]]) == 0
}

// Whatever stops him, the words have to match the picture. But ink that he hits is still named.
fn check_fall_is_reported(played: Scene, inked: Belt) {
  walked = travel(played.land, inked)
  ending = pose.pose_at(walked, pose.show_length(walked))
  hits_ink = walked.mishap is some(:blocked(solid)) and solid.material == :ink
  is_lost = ending.y < 0.0 and not hits_ink
  expect report.verdict(played, walked).ends_with("he falls into the ravine.") == is_lost
  expect report.lap_reports(played, walked).any(lap => lap.summary == "Falls in") == is_lost
}

test "with any stroke cut short, he's said to fall in just when he's shown sinking out of sight" {
  played = all[each(0..8)]
  for index, stroke in played.answer {
    ((x, y), (end_x, end_y)) = (stroke[stroke.size - 2], stroke[stroke.size - 1])
    for tenths in 2..10 {
      var strokes = played.answer
      strokes[index][stroke.size - 1] =
        (x + (end_x - x) * tenths / 10, y + (end_y - y) * tenths / 10)
      check_fall_is_reported(played, attempt(played, strokes).0)
    }
  }
}

type SceneIndex = Int where 0 <= it < 8
type Across = Int where 0 <= it < 480
type Up = Int where 0 <= it <= 270
type Reach = Int where -90 <= it <= 90
type Doodles = List<(Across, Up, Reach, Reach)> where it.size <= 4

// The answer takes him far enough to meet the other ink on late laps too.
test "with any more ink, a scene plays to an ending that it reports" (
  index: SceneIndex,
  doodles: Doodles,
) {
  played = all[index]
  extra = doodles.filter_map(((x, y, run, rise)) => {
    belt.stroke_of([Point { x, y }, Point { x: x + run, y: y + rise }])
  })

  inked = Belt(9999).with_strokes(played.answer_strokes() + extra) else panic("too much ink")
  walked = travel(played.land, inked)
  outcomes = report.lap_reports(played, walked).map(lap => lap.outcome)
  expect outcomes.count(outcome => outcome == :stopped) == if walked.is_home() { 0 } else { 1 }
  expect report.verdict(played, walked).starts_with("He gets home") == walked.is_home()
  expect not tune.notes_between(played.land, walked, walked.end() - 1, walked.end()).is_empty()

  ending = pose.pose_at(walked, pose.show_length(walked))
  expect (ending.manner == :cheering) == walked.is_home()
  check_fall_is_reported(played, inked)
}
