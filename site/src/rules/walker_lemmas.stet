// What `stride` means for the lines and hills that a player sees. These are only proved, and never
// run.
part of walker

// Wherever he stands on a gentle line, uphill or down, his next stride is along it if there's room.
pub proof fn walks_a_gentle_line(line: Line, x: Int, feet: Int, column: [Solid], next: Solid) {
  require is_walkable(line) and line.left.x <= x < line.right.x and is_height(line, x, feet)
  require line.solid_at(x + 1, next.material) == next and column.has(next)
  require has_way(Walker { feet }, next.top, column)
  claim stride(Walker { feet }, column) == :on(Walker { feet: next.top })
}

// From the start of a steep line, uphill or down, he is blocked unless a gentle surface carries him
// past.
pub proof fn stops_at_a_steep_line(line: Line, feet: Int, column: [Solid], next: Solid) {
  require not is_walkable(line) and feet == line.left.y * fine
  require line.solid_at(line.left.x + 1, next.material) == next and column.has(next)
  require not column.any(other => {
    other.is_gentle and max(next.top, feet - fine) <= other.top <= feet + highest_step * fine
  })

  claim stride(Walker { feet }, column) is :stopped(:blocked(_))
}

// Whether all of the line that's at x is no higher than this, to the hundredth, and no lower. Both
// are true where the line isn't.
spec fn is_under(line: Line, x: Int, level: Int) -> Bool {
  if not (line.left.x <= x <= line.right.x) { return true }
  if line.left.x == line.right.x { return max(line.left.y, line.right.y) * fine <= level }
  weighted_height(line, x) < (level + 1) * (line.right.x - line.left.x)
}

spec fn is_over(line: Line, x: Int, level: Int) -> Bool {
  if not (line.left.x <= x <= line.right.x) { return true }
  if line.left.x == line.right.x { return min(line.left.y, line.right.y) * fine >= level }
  weighted_height(line, x) >= level * (line.right.x - line.left.x)
}

// Whether he stood on this line before his stride to x, and has nothing gentle to stand on after
// it.
spec fn is_only_way_on(line: Line, x: Int, before: Walker, after: Walker) -> Bool {
  line.left.x < x
    and is_height(line, x - 1, before.feet)
    and before.fallen == 0
    and after.fallen > 0
}

// Take any stride that he would make without a steep line. He makes the very same one with it, just
// if it stays over his hat, or stays under his feet and isn't his only way on.
pub proof fn passes_a_steep_line_that_stays_clear(
  line: Line,
  x: Int,
  solid: Solid,
  column: [Solid],
  before: Walker,
  after: Walker,
) {
  spec hat = height * fine

  require not is_walkable(line) and line.solid_at(x, :ink) == solid
  require column.size < Size.max_items() and stride(before, column) == :on(after)
  require is_under(line, x - 1, before.feet) or is_over(line, x - 1, before.feet + hat)

  spec stays_under = is_under(line, x - 1, before.feet) and is_under(line, x, after.feet)
  spec stays_over = is_over(line, x - 1, before.feet + hat) and is_over(line, x, after.feet + hat)
  claim if stays_over or (stays_under and not is_only_way_on(line, x, before, after)) {
    stride(before, column + [solid]) == :on(after)
  } else {
    stride(before, column + [solid]) == :stopped(:blocked(solid))
  }

  if line.left.x < line.right.x {
    compares_by_height(line, x, solid.top, after.feet)
    compares_by_height(line, x, solid.top, after.feet + hat)
  }

  if solid.behind is some(behind) { compares_by_height(line, x - 1, behind, before.feet) }

  stops_him_or_not(solid, column, before, after)
}

// A steep hill that stays under his feet makes no difference to a stride, unless it's his only way
// on.
pub proof fn passes_a_steep_hill_that_stays_under(
  hill: Block,
  x: Int,
  solid: Solid,
  column: [Solid],
  before: Walker,
  after: Walker,
) {
  require not is_walkable(hill.top) and hill.solid_at(x) == solid
  require column.size < Size.max_items() and stride(before, column) == :on(after)
  require is_under(hill.top, x - 1, before.feet) and is_under(hill.top, x, after.feet)
  claim if is_only_way_on(hill.top, x, before, after) {
    stride(before, column + [solid]) == :stopped(:blocked(solid))
  } else {
    stride(before, column + [solid]) == :on(after)
  }

  if hill.left() < hill.right() { compares_by_height(hill.top, x, solid.top, after.feet) }
  if solid.behind is some(behind) { compares_by_height(hill.top, x - 1, behind, before.feet) }

  // In whole hundredths, this is just the rule for any solid that he can't stand on.
  stops_him_or_not(solid, column, before, after)
}

// One more thing that he can't stand on either stops him, or makes no difference to his stride.
pub proof fn stops_him_or_not(solid: Solid, column: [Solid], before: Walker, after: Walker) {
  require not solid.is_gentle
  require column.size < Size.max_items() and stride(before, column) == :on(after)

  spec both = column + [solid]
  claim if is_passed(solid, before, after.feet)
      and not (is_underfoot(solid, before) and after.fallen > 0) {
    stride(before, both) == :on(after)
  } else {
    stride(before, both) == :stopped(:blocked(solid))
  }

  prove both.has(solid)
  prove highest_footing(before.feet, both) == highest_footing(before.feet, column)
}

// A line that isn't upright is under or over a level just as its rounded height is.
pub proof fn compares_by_height(line: Line, x: Int, top: Int, level: Int) {
  require line.left.x <= x <= line.right.x and line.left.x < line.right.x
  require is_height(line, x, top)
  claim is_under(line, x, level) == (top <= level) and is_over(line, x, level) == (top >= level)
  claim is_height(line, x, level) == (top == level)
}
