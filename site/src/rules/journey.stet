// The walker's whole journey, worked out in advance. The show and the light table both draw this
// one answer, so what is rehearsed is what is played.
import ./belt { Belt }
import ./landscape { Landscape }
import ./line { Line, Point }
import ./walker { Mishap, Solid, Walker, fine, stride }

// He lights a lantern that passes between his feet and this far above his hat.
const lantern_reach = 6

// `path[x]` is where he is at each x. If there's no mishap, he got home. `floor` is the height, in
// hundredths, of whatever is under him where he stops, and is none over a ravine.
pub data Journey { path: List<Walker>, mishap: Mishap?, floor: Int? } where path.size > 0

fn column(land: Landscape, lines: [Line], x: Int) -> List<Solid> {
  // He meets all of the land and all of the ink that is there, and nothing else.
  claim every solid: Solid {
    result.has(solid) == (land.solids_at(x).has(solid) or belt.ink_at(lines, x).has(solid))
  }

  land.solids_at(x) + belt.ink_at(lines, x)
}

// He is set down standing on the highest ground at the start of the scroll.
fn set_down(land: Landscape) -> Walker {
  claim result.fallen == 0
  claim any solid in land.solids_at(0) { solid.material == :ground and solid.top == result.feet }
  claim every solid in land.solids_at(0) {
    if solid.material == :ground { solid.top <= result.feet }
  }

  Walker { feet: land.ground_in_hundredths(0) else panic("every landscape starts on the ground") }
}

fn is_home_at(land: Landscape, x: Int, here: Walker) -> Bool {
  claim if x <= land.end() { result == is_at_door(land, x, here) }

  if x < land.home() or not here.is_standing() { return false }
  land.ground_in_hundredths(land.end()) is some(doorstep)
    and here.feet <= doorstep + walker.highest_step * fine
}

// The rule for being home, as the player is given it. His doorstep is the ground at 479, which is
// where the "Home" mark takes its height from.
spec fn is_at_door(land: Landscape, x: Int, here: Walker) -> Bool {
  last_lap = 480 * (land.laps - 1)
  430 <= x - last_lap <= 479 and here.fallen == 0 and any solid in land.solids_at(last_lap + 479) {
    solid.material == :ground and here.feet - solid.top <= 6 * fine
  }
}

pub fn travel(land: Landscape, inked: Belt) -> Journey {
  // He takes his first spot by the same rule as any other, so ink there can lift him or stop him.
  spec entrance = stride(set_down(land), column(land, inked.lines(), 0))
  claim match entrance {
    :on(first) => result.path[0] == first and first.fallen == 0
    :stopped(mishap) => result.path == [set_down(land)] and result.mishap == mishap
  }

  // Every stride of every lap follows the one rule, over that spot's land and the belt's ink.
  claim every x in 1..result.path.size {
    stride(result.path[x - 1], column(land, inked.lines(), x)) == :on(result.path[x])
  }

  // He goes on until that rule stops him, he's first at his door, or the last lap runs out.
  claim if entrance is :on(_) and result.mishap is some(mishap) and mishap != :overshot {
    stride(result.path[result.path.size - 1], column(land, inked.lines(), result.path.size))
      == :stopped(mishap)
  }

  claim every x, here in result.path {
    is_at_door(land, x, here) == (result.mishap is none and x == result.path.size - 1)
  }

  claim result.path.size <= 480 * land.laps
  claim (result.mishap == some(:overshot))
    == (result.mishap is not none and result.path.size == 480 * land.laps)

  // He's never home with a drop still to finish, or more than a step above his doorstep.
  claim if result.mishap is none {
    last = result.path[result.path.size - 1]
    last.fallen == 0
      and land.ground_in_hundredths(480 * land.laps - 1) is some(doorstep)
      and last.feet - doorstep <= 6 * fine
  }

  // Unless he's stopped before he sets out, no land and no copy of any line is ever inside his
  // body.
  claim if result.path.size > 1 or result.mishap is none {
    every x, here in result.path {
      walker.has_room(here.feet, land.solids_at(x))
        and walker.has_room(here.feet, belt.ink_at(inked.lines(), x))
    }
  }

  // He's found to have nothing beneath him where he stops just when no land or ink is there.
  claim (result.floor is none) == column(land, inked.lines(), result.end())
    .all(solid => solid.top > result.path[result.end()].feet)

  lines = inked.lines()
  start = set_down(land)
  var path: List<Walker> = match stride(start, column(land, lines, 0)) {
    :on(first) => [first]
    :stopped(mishap) => return ended(land, lines, [start], mishap)
  }

  while not is_home_at(land, path.size - 1, path[path.size - 1]) {
    invariant path.size <= 480 * land.laps

    if path.size > land.end() { return ended(land, lines, path, :overshot) }
    match stride(path[path.size - 1], column(land, lines, path.size)) {
      :on(next) => path.push(next)
      :stopped(mishap) => return ended(land, lines, path, mishap)
    }
  }

  ended(land, lines, path, none)
}

fn ended(land: Landscape, lines: [Line], take path: List<Walker>, mishap: Mishap?) -> Journey {
  (x, feet) = (path.size - 1, path[path.size - 1].feet)
  floor = column(land, lines, x).map(solid => solid.top).filter(top => top <= feet).max()
  Journey { path, mishap, floor }
}

pub fn Journey.is_home(self) -> Bool { @mishap is none }

// The furthest x that he reaches.
pub fn Journey.end(self) -> Int { @path.size - 1 }

// The lap on which he stops, counted from 0.
pub fn Journey.last_lap(self) -> Int { @end() / belt.length }

pub fn Journey.lights(self, lantern: Point) -> Bool {
  // He has to get as far as the lantern, and have it between his feet and 42 above them.
  claim result
    == (0 <= lantern.x < @path.size and 0 <= lantern.y * fine - @path[lantern.x].feet <= 42 * fine)

  feet = (@path.get(lantern.x) else return false).feet
  feet <= lantern.y * fine <= feet + (walker.height + lantern_reach) * fine
}
