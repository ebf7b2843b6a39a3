// How the walker takes one stride. Nothing here knows which lap he is on, so the same limits hold
// on all of them.
import ./landscape { Block }
import ./line { Line, is_height, is_walkable, weighted_height }

part walker_lemmas

// The limits, in the units that lines are drawn in. The page displays these same constants.
pub const height = 36
pub const highest_step = 6
pub const longest_drop = 60
pub const steepest_degrees = 35

// Heights along the way are kept in hundredths of a unit, so that a slope has no stairs in it.
pub const fine = 100

// Once his feet are this far down, he has fallen out of the theater.
const pit = -height * fine

// He climbs 7 in 10, which is just under `steepest_degrees`.
pub fn is_gentle(rise: Int, run: Int) -> Bool { run != 0 and rise.abs() * 10 <= run.abs() * 7 }

pub type Material = ink | ground | doorway | crag | brambles

// What one line or block takes up in a column. He can stand on a gentle one. A steep slope could
// cross him between two columns, so one that was in the column before has its height there as
// `behind`.
pub data Solid { bottom: Int, top: Int, is_gentle: Bool, material: Material, behind: Int? = none }
  where bottom <= top and (behind is none or not is_gentle)

// `fallen` is how far he has dropped since he last stood on something.
pub data Walker { feet: Int, fallen: Int = 0 } where fallen >= 0

// No stride ends in `overshot`. A journey does, if he gets past his door without being home.
pub type Mishap = blocked(by: Solid) | crumpled(landing: Int, drop: Int) | lost | overshot
pub type Stride = on(Walker) | stopped(Mishap)

pub fn Walker.is_standing(self) -> Bool { @fallen == 0 }

// A fall starts faster than any gentle slope descends, and then gathers speed.
fn Walker.sink(self) -> Int {
  claim fine <= result <= 11 * fine
  claim if @fallen == 0 { result == fine }

  fine + min(@fallen / 12, 10 * fine)
}

// Whether it meets him in a stride that takes his feet from one height to another.
fn Solid.is_in_the_way(self, from: Int, to: Int) -> Bool {
  is_under = @top <= to and (@behind else @top) <= max(from, to)
  is_over =
    @bottom >= to + height * fine and (@behind else @bottom) >= min(from, to) + height * fine
  not (is_under or is_over)
}

// The highest gentle surface that is no more than a step above his feet.
fn highest_footing(feet: Int, column: [Solid]) -> Int? {
  reach = feet + highest_step * fine
  column.filter(solid => solid.is_gentle and solid.top <= reach).max_by(solid => solid.top)?.top
}

// The claims have their own words for all this, so that one slip can't change them and the code.
spec fn clears(solid: Solid, feet: Int) -> Bool {
  solid.top <= feet or solid.bottom >= feet + height * fine
}

pub spec fn has_room(feet: Int, column: [Solid]) -> Bool {
  every solid in column { clears(solid, feet) }
}

// It's clear of him where he ends up, and hasn't come from the other side of him to get there.
spec fn is_passed(solid: Solid, walker: Walker, feet: Int) -> Bool {
  clears(solid, feet)
    and if solid.behind is some(behind) {
      if solid.top <= feet {
        behind <= walker.feet or behind <= feet
      } else {
        behind >= walker.feet + height * fine or behind >= feet + height * fine
      }
    }
}

spec fn has_way(walker: Walker, feet: Int, column: [Solid]) -> Bool {
  every solid in column { is_passed(solid, walker, feet) }
}

// Whether it's a steep slope that starts right where he's standing.
spec fn is_underfoot(solid: Solid, walker: Walker) -> Bool {
  walker.fallen == 0 and solid.behind == walker.feet
}

// Whether he could step up onto it, or would come down on it, in this stride.
spec fn is_in_reach(path: Solid, walker: Walker) -> Bool {
  path.is_gentle and walker.feet - walker.sink() <= path.top <= walker.feet + highest_step * fine
}

spec fn is_open_path(path: Solid, walker: Walker, column: [Solid]) -> Bool {
  is_in_reach(path, walker) and has_way(walker, path.top, column)
}

// The claims below take the limits from their constants, so this holds those to README.md's.
claim (highest_step, longest_drop, height, steepest_degrees) == (6, 60, 36, 35)

// Moves the walker one unit to the right, into a column that holds these solids.
pub fn stride(walker: Walker, column: [Solid]) -> Stride {
  spec unsupported = walker.feet - walker.sink()  // Where his feet go if nothing holds them up.
  spec can_drop = has_way(walker, unsupported, column)
    and not column.any(solid => is_in_reach(solid, walker) or is_underfoot(solid, walker))

  // He never rises by more than a step, never ends a stride with anything solid between his feet
  // and the top of his hat, and never passes through anything, going down or up.
  claim if result is :on(next) { next.feet <= walker.feet + highest_step * fine }
  claim if result is :on(next) { has_way(walker, next.feet, column) }
  claim if result is :on(next) {
    every solid in column {
      (if solid.top <= walker.feet { solid.top <= next.feet })
        and (if solid.bottom >= walker.feet + height * fine {
          solid.bottom >= next.feet + height * fine
        })
    }
  }

  // He stands only on a gentle surface, which he reached by no more than the longest drop.
  claim if result is :on(next) and next.fallen == 0 {
    column.any(solid => solid.is_gentle and solid.top == next.feet)
      and walker.fallen + walker.feet - next.feet <= longest_drop * fine
  }

  // Otherwise he is dropping, and all of the drop is counted.
  claim if result is :on(next) and next.fallen != 0 {
    next.feet < walker.feet and next.fallen == walker.fallen + walker.feet - next.feet
  }

  // The next three say what happens in every case. He walks onto, or lands on, a gentle surface
  // that is in reach and has headroom. He crumples there just if he has dropped too far.
  claim every path in column {
    if is_open_path(path, walker, column) {
      if walker.fallen + walker.feet - path.top <= longest_drop * fine {
        result == :on(Walker { feet: path.top })
      } else {
        result is :stopped(:crumpled(landing, _)) and landing == path.top
      }
    }
  }

  // With nothing to stand on, nothing in his way and no steep way down at his feet, he drops, until
  // he is out of the theater.
  claim if can_drop {
    if unsupported < -height * fine {
      result == :stopped(:lost)
    } else {
      result is :on(next) and next.feet == unsupported and next.fallen > 0
    }
  }

  // He is blocked just when he can do neither.
  claim (result is :stopped(:blocked(_)))
    == (not can_drop and not column.any(path => is_open_path(path, walker, column)))

  // What is blamed for that is something that he can't step onto, right where his body would go,
  // or else a steep way down that nothing gentle carries him over.
  claim if result is :stopped(:blocked(obstacle)) {
    column.has(obstacle)
      and not is_in_reach(obstacle, walker)
      and if column.any(path => is_in_reach(path, walker)) {
        column.any(path => is_in_reach(path, walker) and not is_passed(obstacle, walker, path.top))
      } else {
        not is_passed(obstacle, walker, unsupported) or is_underfoot(obstacle, walker)
      }
  }

  // He crumples only after too long a drop, and is lost only from below the stage's floor.
  claim if result is :stopped(:crumpled(landing, drop)) {
    drop == walker.fallen + walker.feet - landing and drop > longest_drop * fine
  }

  claim if result is :stopped(:lost) { walker.feet < 0 }
  claim result != :stopped(:overshot)

  sunk = walker.feet - walker.sink()
  footing = highest_footing(walker.feet, column)
  feet = max(sunk, footing else sunk)
  drop = walker.fallen + walker.feet - feet
  is_carried = footing == some(feet)

  // He'll step off an end, but not down a steep slope, even one that would stay under his feet.
  is_stepping_off = walker.is_standing() and not is_carried
  first_met = column.first_where(solid => {
    solid.is_in_the_way(walker.feet, feet) or (is_stepping_off and solid.behind == walker.feet)
  })

  if first_met is some(obstacle) { return :stopped(:blocked(obstacle)) }
  if not is_carried {
    return if feet < pit { :stopped(:lost) } else { :on(Walker { feet, fallen: drop }) }
  }

  if drop > longest_drop * fine { :stopped(:crumpled(feet, drop)) } else { :on(Walker { feet }) }
}
