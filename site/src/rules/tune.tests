import ./belt { Belt }

const meadow =
  Landscape([[:flat(0, 480, 100), :lantern(55, 120), :lantern(65, 200)], [:flat(0, 480, 100)]])

fn pitches(from: Int, to: Int) -> List<Int> {
  notes_between(meadow, journey.travel(meadow, Belt(0)), from, to).map(note => note.pitch)
}

test "the melody is one belt long, and comes around over a new bass" {
  expect 3 * bars.size * beat_length == belt.length
  expect pitches(119, 120) == [48, 74] and pitches(599, 600) == [45, 74]
}

test "a note sounds once however the cranking is split, and again on the way back" {
  expect pitches(110, 120) + pitches(120, 130) == [48, 74] and pitches(130, 110) == [48, 74]
  expect pitches(120, 120).is_empty() and pitches(0, 900).is_empty()
}

test "a lantern chimes only if it's lit, and home gets a fanfare" {
  expect pitches(54, 56) == [91, 96] and pitches(64, 66).is_empty()
  expect pitches(905, 950) == [72, 76, 79, 84, 88]
}
