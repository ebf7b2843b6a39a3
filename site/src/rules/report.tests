import ./landscape
import ./line { Point }
import ./notation { Drawing }
import ./samples { belt_of }
import ./scenes

fn walk(played: Scene, strokes: Drawing) -> Journey {
  journey.travel(played.land, belt_of(strokes))
}

fn verdict_on(number: Int, strokes: Drawing) -> Text {
  played = scenes.all[number - 1]
  verdict(played, walk(played, strokes))
}

fn summaries(strokes: Drawing) -> List<Text> {
  lap_reports(scenes.all[0], walk(scenes.all[0], strokes)).map(report => report.summary)
}

test "the verdict names the lap and the cause" {
  expect verdict_on(1, []) == "On lap 1, he falls into the ravine."
  expect verdict_on(1, [[(50, 100), (80, 140)]]) == "On lap 1, he stops at a line steeper than 35°."
  expect verdict_on(1, [[(20, 100), (120, 165)]]) == "On lap 1, he drops 65, and crumples."
  expect verdict_on(2, [[(170, 130), (320, 130)]]) == "On lap 2, your ink is across his way."
  expect verdict_on(2, [[(120, 105), (156, 130), (320, 130)]])
    == "On lap 2, he is too high for the doorway."
  expect verdict_on(4, []) == "On lap 1, he runs into a cliff."
  expect verdict_on(4, [[(150, 60), (250, 125)]]) == "On lap 2, he meets the brambles."
  expect verdict_on(5, [[(110, 150), (370, 150)]]) == "On lap 2, he is too high for the tunnel."
}

test "each lap is reported by itself" {
  low = [(170, 70), (225, 70), (270, 100), (330, 100)]
  expect summaries([[(170, 100), (270, 100)]]) == ["Clear", "Falls in", "Not reached"]
  expect summaries([low]) == ["Misses a lantern", "Clear", "Clear"]
  expect verdict_on(1, [low]) == "He gets home, with 2 of 3 lanterns lit."
}

test "at the seam, the lap that's named is the one that he's still on" {
  // The upright is over his hat at the start, and the ramp lifts him into it a lap later.
  strokes: Drawing = [[(170, 100), (330, 100)], [(440, 100), (479, 120)], [(0, 140), (0, 170)]]
  expect walk(scenes.all[0], strokes).end() == 479
  expect summaries(strokes) == ["Too steep", "Not reached", "Not reached"]
}

test "a line's label gives its angle, and says if it's too steep" {
  labels = [0, 70, 71, -71].map(y => slope_of(Line(Point { x: 0, y: 0 }, Point { x: 100, y })))
  expect labels == ["0°", "35°", "36° steep", "36° steep"]
  expect slope_of(Line(Point { x: 160, y: 60 }, Point { x: 250, y: 119 })) == "34°"
}

const bridge: List<(Int, Int)> = [(170, 100), (330, 100)]

test "from above his roof, he has to come down to his door" {
  expect verdict_on(1, [bridge, [(320, 140), (445, 210)]]) == "On lap 3, he drops 95, and crumples."

  landed = walk(scenes.all[0], [bridge, [(320, 140), (440, 140)]])
  expect landed.is_home() and landed.end() == 960 + 455
}

test "he overshoots if he's still dropping at the end of the last lap" {
  strokes: Drawing = [bridge, [(320, 140), (470, 140)]]
  walked = walk(scenes.all[0], strokes)
  expect walked.end() == 960 + 479 and not walked.path[walked.end()].is_standing()
  expect verdict_on(1, strokes) == "On lap 3, he passes over his cottage."
  expect summaries(strokes) == ["Clear", "Clear", "Overshoots"]
}

test "he's home on a ledge that's 6 above the ground, and overshoots on one that's 7" {
  answer = scenes.all[1].answer
  low = walk(scenes.all[1], answer + [[(410, 105), (420, 111), (479, 111)]])
  expect low.is_home() and low.end() == 960 + 430 and low.path[low.end()].feet == 11_100
  expect verdict_on(2, answer + [[(410, 105), (420, 112), (479, 112)]])
    == "On lap 3, he passes over his cottage."
}

test "a step is measured from his previous spot" {
  expect verdict_on(4, [[(160, 60), (250, 119)]]) == "On lap 1, he runs into a cliff."
}

test "he falls in if he drops against the ravine's far side, but not if there's ground under him" {
  short: List<(Int, Int)> = [(170, 100), (each(300, 320), 100)]
  expect verdict_on(1, [short]) == "On lap 2, he falls into the ravine."
  expect summaries([short]) == ["Clear", "Falls in", "Not reached"]
  expect verdict_on(4, [[(160, 60), (240, 110)]]) == "On lap 1, he runs into a cliff."
}

test "ink that's under him saves him from the ravine, and ink that he drops against is named" {
  short: List<(Int, Int)> = [(170, 100), (320, 100)]
  expect verdict_on(1, [short, [(310, 50), (340, 50)]]) == "On lap 2, he runs into a cliff."
  expect verdict_on(1, [[(185, 40), (185, 120)]])
    == "On lap 1, he stops at a line steeper than 35°."
}

test "a dark lantern at the very end of a lap is missed on that lap" {
  land = landscape.Landscape([[:flat(0, 480, 100), :lantern(480, 200)], [:flat(0, 480, 100)]])
  played = Scene { ..scenes.all[0], land }
  reports = lap_reports(played, walk(played, []))
  expect reports.map(report => report.summary) == ["Misses a lantern", "Clear"]
}

test "a steep prop under a downhill bridge does no harm, but by itself it's a steep way down" {
  prop: List<(Int, Int)> = [(170, 100), (180, 70)]
  expect verdict_on(1, [[(170, 100), (250, 94), (330, 100)], prop])
    == "He gets home, with 3 of 3 lanterns lit."
  expect verdict_on(1, [prop]) == "On lap 1, he stops at a line steeper than 35°."
}

test "on a hill, steep ink does no harm underground or overhead, but stops him at his hat" {
  expect verdict_on(8, scenes.all[7].answer + [[(50, 89), (60, 59)]])
    == "He gets home, with 5 of 5 lanterns lit."
  expect verdict_on(1, [bridge, [(107, 157), (112, 200)]])
    == "He gets home, with 3 of 3 lanterns lit."
  expect verdict_on(1, [bridge, [(107, 156), (112, 200)]])
    == "On lap 3, he stops at a line steeper than 35°."
}

test "land is named when he hits land and ink at once" {
  expect verdict_on(4, [[(250, 60), (250, 125)]]) == "On lap 1, he runs into a cliff."
  expect verdict_on(4, [[(249, 60), (249, 125)]])
    == "On lap 1, he stops at a line steeper than 35°."
}
