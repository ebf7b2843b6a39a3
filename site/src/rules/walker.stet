// How the walker takes one stride. Nothing here knows which lap he is on, so the same limits hold
// on all of them.

// The limits, in the units that lines are drawn in. The page displays these same constants.
pub const height = 36
pub const highest_step = 6
pub const longest_drop = 60
pub const steepest_degrees = 35

// Heights along the way are kept in hundredths of a unit, so that a slope has no stairs in it.
pub const fine = 100

// Once his feet are this far down, he has fallen out of the theater.
const pit = -height * fine

// He climbs 7 in 10, which is just under `steepest_degrees`.
pub fn is_gentle(rise: Int, run: Int) -> Bool { run != 0 and rise.abs() * 10 <= run.abs() * 7 }

pub type Material = ink | ground | doorway | crag | brambles

// What one solid thing takes up in a column that is one unit wide. He can stand on a gentle one.
pub data Piece { bottom: Int, top: Int, is_gentle: Bool, material: Material } where bottom <= top

// `fallen` is how far he has dropped since he last stood on something.
pub data Walker { feet: Int, fallen: Int = 0 } where fallen >= 0

pub type Mishap = blocked(by: Piece) | crumpled(landing: Int, drop: Int) | lost
pub type Stride = on(Walker) | stopped(Mishap)

pub fn Walker.is_standing(self) -> Bool { @fallen == 0 }

// A fall starts faster than any gentle slope descends, and then gathers speed.
fn Walker.sink(self) -> Int { fine + min(@fallen / 12, 10 * fine) }

fn Piece.is_in_the_way(self, feet: Int) -> Bool { @top > feet and @bottom < feet + height * fine }

// The highest gentle surface that is no more than a step above his feet.
fn highest_footing(feet: Int, column: [Piece]) -> Int? {
  reach = feet + highest_step * fine
  column.filter(piece => piece.is_gentle and piece.top <= reach).max_by(piece => piece.top)?.top
}

spec fn is_open_path(path: Piece, feet: Int, column: [Piece]) -> Bool {
  path.is_gentle
    and feet - fine <= path.top <= feet + highest_step * fine
    and every other in column {
      other.top <= path.top or other.bottom >= path.top + height * fine
    }
}

// Moves the walker one unit to the right, into a column that holds these pieces.
pub fn stride(walker: Walker, column: [Piece]) -> Stride {
  // He never ends a stride with anything solid between his feet and the top of his hat.
  claim if result is :on(next) {
    every piece in column {
      piece.top <= next.feet or piece.bottom >= next.feet + height * fine
    }
  }

  // He never rises by more than a step, and never falls through something that he could stand on.
  claim if result is :on(next) { next.feet <= walker.feet + highest_step * fine }
  claim if result is :on(next) {
    every piece in column {
      if piece.is_gentle and piece.top <= walker.feet { piece.top <= next.feet }
    }
  }

  // He stands only on a gentle surface, which he reached by no more than the longest drop.
  claim if result is :on(next) and next.fallen == 0 {
    column.any(piece => piece.is_gentle and piece.top == next.feet)
      and walker.fallen + walker.feet - next.feet <= longest_drop * fine
  }

  // Otherwise he is dropping, and all of the drop is counted.
  claim if result is :on(next) and next.fallen != 0 {
    next.feet < walker.feet and next.fallen == walker.fallen + walker.feet - next.feet
  }

  // While he walks, he always takes a gentle surface that is in reach and has headroom.
  claim every path in column {
    if walker.fallen == 0 and is_open_path(path, walker.feet, column) {
      result == :on(Walker { feet: path.top })
    }
  }

  // He is stopped only by something that is there, by too long a drop, or by the pit.
  claim if result is :stopped(:blocked(obstacle)) { column.has(obstacle) }
  claim if result is :stopped(:crumpled(landing, drop)) {
    drop == walker.fallen + walker.feet - landing and drop > longest_drop * fine
  }

  claim if result is :stopped(:lost) { walker.feet < 0 }

  sunk = walker.feet - walker.sink()
  footing = highest_footing(walker.feet, column)
  feet = max(sunk, footing else sunk)
  drop = walker.fallen + walker.feet - feet

  if column.first_where(piece => piece.is_in_the_way(feet)) is some(obstacle) {
    return :stopped(:blocked(obstacle))
  }

  if footing != some(feet) {
    return if feet < pit { :stopped(:lost) } else { :on(Walker { feet, fallen: drop }) }
  }

  if drop > longest_drop * fine { :stopped(:crumpled(feet, drop)) } else { :on(Walker { feet }) }
}
