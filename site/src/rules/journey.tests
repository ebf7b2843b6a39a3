import ./notation { Drawing }
import ./piece { Piece }
import ./samples { belt_of }

fn obstacle(journey: Journey) -> walker.Material? {
  if journey.mishap is some(:blocked(solid)) { solid.material } else { none }
}

const meadow: List<Piece> = [:flat(0, 480, 100)]
const ravine: List<Piece> = [:flat(0, 100, 100), :flat(300, 480, 100)]

test "on open ground he walks all the way home" {
  journey = travel(Landscape([meadow, meadow]), belt_of([]))
  expect journey.is_home() and journey.end() == 910 and journey.last_lap() == 1
}

test "he sets out on the highest ground, and not on ink or land that hangs over it" {
  land = Landscape([[:flat(-50, 480, 40), :hill(-10, 20, 100, 110), :doorway(-5, 5, 200)]])
  expect travel(land, belt_of([[(-20, 160), (20, 160)]])).path[0] == Walker { feet: 10_333 }
}

test "a stroke over the seam can block his very first step" {
  journey = travel(Landscape([meadow]), belt_of([[(470, 120), (490, 120)]]))
  expect journey.end() == 0 and obstacle(journey) == some(:ink)
}

test "a line on the very spot that he starts from stops him there" {
  for line in [[(0, 105), (0, 130)], [(470, 120), (480, 120)]] {
    journey = travel(Landscape([meadow]), belt_of([line]))
    expect journey.end() == 0 and obstacle(journey) == some(:ink)
  }
}

test "a ravine takes him, until it's bridged" {
  land = Landscape([ravine, ravine])
  expect travel(land, belt_of([])).mishap == some(:lost)
  expect travel(land, belt_of([[(100, 100), (300, 100)]])).is_home()
}

test "the bridge for the first ravine comes back as a wall across a doorway" {
  land = Landscape([ravine, [:flat(0, 480, 80), :doorway(100, 140, 130)]])
  journey = travel(land, belt_of([[(100, 100), (300, 100)]]))
  expect journey.end() == 480 + 99 and obstacle(journey) == some(:ink)
  expect travel(land, belt_of([[(100, 80), (200, 80), (300, 100)]])).is_home()
}

test "he climbs a gentle ramp, and stops at the foot of a steep one" {
  land = Landscape([[:flat(0, 200, 100), :flat(200, 480, 170)]])
  expect obstacle(travel(land, belt_of([]))) == some(:ground)
  expect travel(land, belt_of([[(100, 100), (200, 170)]])).is_home()
  expect travel(land, belt_of([[(101, 100), (200, 170)]])).end() == 101
}

test "he drops off the end of a line, and is hurt only by more than the longest drop" {
  land = Landscape([meadow])
  expect travel(land, belt_of([[(50, 100), (200, 160)]])).is_home()
  expect travel(land, belt_of([[(50, 100), (200, 161)]])).mishap == some(:crumpled(10_000, 6100))
}

test "a drop that begins just before home is held to the same limit" {
  land = Landscape([meadow])
  expect travel(land, belt_of([[(300, 100), (425, 161)]])).mishap == some(:crumpled(10_000, 6100))
  safe = travel(land, belt_of([[(300, 100), (425, 160)]]))
  expect safe.is_home() and safe.path.last() == Walker { feet: 10_000 }
}

test "the longest and latest drop is over before the last lap is" {
  land = Landscape([[:flat(0, 429, belt.height)]])
  journey = travel(land, belt_of([]))
  expect land.home() == 430 and journey.mishap == some(:lost) and journey.last_lap() == 0
}

test "he's home at the first spot that's within a step of the ground, up to the lap's very last" {
  // This comes down by a half at each stride, and is 6 above the meadow at `door`.
  door = each(430, 431, 455, 479, 480)
  journey = travel(Landscape([meadow]), belt_of([[(300, 100), (door - 40, 126), (door, 106)]]))
  expect journey.end() == min(door, 479)
  expect journey.mishap == if door <= 479 { none } else { some(:overshot) }
}

test "over his door he's held to the usual limits, and a bridge over no ground isn't home" {
  wall = belt_of([[(300, 100), (400, 120), (470, 120)], [(460, 120), (460, 150)]])
  stopped = travel(Landscape([meadow]), wall)
  expect stopped.end() == 459 and obstacle(stopped) == some(:ink)
  bridged = travel(Landscape([[:flat(0, 420, 100)]]), belt_of([[(420, 100), (479, 100)]]))
  expect bridged.mishap == some(:overshot)
}

test "brambles stop him, even from above" {
  land = Landscape([[:flat(0, 480, 100), :brambles(200, 260, 100)]])
  expect obstacle(travel(land, belt_of([]))) == some(:brambles)
  expect obstacle(travel(land, belt_of([[(150, 100), (210, 125)]]))) == some(:brambles)
  expect travel(land, belt_of([[(150, 100), (200, 125), (260, 125)]])).is_home()
}

test "he lights only the lanterns that he passes" {
  journey = travel(Landscape([ravine]), belt_of([]))
  expect [100, 142].all(y => journey.lights(Point { x: 50, y }))
  expect not [99, 143].any(y => journey.lights(Point { x: 50, y }))
  expect not journey.lights(Point { x: 400, y: 120 })
}

test "ink on the seam has the same effect at the start as it does a lap later" {
  stroke = [(0, each(95, 100, 103, 106, 107, 135, 136)), (each(0, 1, 20), each(80, 113, 145))]
  journey = travel(Landscape([meadow, meadow]), belt_of([stroke]))
  expect journey.is_home() or journey.end() < 479
  for x in 480..journey.path.size { expect journey.path[x] == journey.path[x - 480] }
}

type Across = Int where 10 <= it <= 400
type Up = Int where 60 <= it <= 160

test "over the same land, every lap is walked the same way" (ends: List<(Across, Up, Across, Up)>) {
  // No belt can hold a stroke that is 5 long or shorter.
  strokes: Drawing = ends
    .filter(((x1, y1, x2, y2)) => (x2 - x1).pow(2) + (y2 - y1).pow(2) > 25)
    .map(((x1, y1, x2, y2)) => [(x1, y1), (x2, y2)])
  journey = travel(Landscape([meadow, meadow, meadow]), belt_of(strokes[..min(strokes.size, 5)]))
  expect journey.is_home() or journey.last_lap() == 0
  for x in 480..journey.path.size { expect journey.path[x] == journey.path[x - 480] }
}

test "a gentle ramp carries him from the top of a steep hill, and a steep one doesn't" {
  land = Landscape([[:flat(0, 100, 100), :hill(100, 130, 100, 50), :flat(130, 480, 50)]])
  for end in [(200, 50), (200, 97), (172, 50)] {
    expect travel(land, belt_of([[(100, 100), end]])).is_home()
  }

  for stopped in [travel(land, belt_of([])), travel(land, belt_of([[(100, 100), (170, 50)]]))] {
    expect stopped.end() == 100 and obstacle(stopped) == some(:ground)
  }
}

// He walks up a hill and down another, drops off a cliff onto a third, and is home.
const downs: List<Piece> = [
  :flat(0, 40, 100), :hill(40, 100, 100, 141), :hill(100, 160, 141, 100),
  :hill(160, 260, 75, 20), :flat(260, 480, 20),
]

test "wherever he's walking or dropping, a steep stroke that just misses him changes nothing" {
  land = Landscape([downs])
  unhindered = travel(land, belt_of([]))
  expect unhindered.is_home()
  for x in 35..200 {
    feet = unhindered.path[x].feet
    (below, above) = ((feet - 1) / fine, feet.ceil_div(fine) + walker.height)
    for lean in [-2, 0, 2] {
      misses: Drawing = [[(x, below), (x + lean, below - 20)], [(x, above), (x + lean, above + 20)]]
      expect travel(land, belt_of(misses)) == unhindered
      for y in [below + 2, above - 1] {
        expect travel(land, belt_of([[(x, y), (x + lean, y + 20)]])).end() < x
      }
    }
  }
}

test "a steep hill that comes down to his garden doesn't raise his doorstep" {
  land = Landscape([[:flat(0, 424, 106), :hill(424, 430, 106, 100), :flat(430, 480, 100)]])
  expect travel(land, belt_of([[(400, 106), (479, 106)]])).is_home()
  expect travel(land, belt_of([[(400, 106), (420, 107), (479, 107)]])).mishap == some(:overshot)
}
