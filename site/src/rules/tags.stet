// Where the light table numbers each lap's land, for those who can't go by its color. Every x here
// is measured from the start of its lap.
import ./belt
import ./landscape { Block, Landscape }
import ./line { Point }
import ./walker

// The "Home" mark reaches a step above the doorstep, and its name hangs this far below it.
pub const name_depth = 16

// A tag's radius, and a little air.
const room = 8

pub fn tags_on(land: Landscape, lap: Int) -> List<Point> {
  claim every tag in result { is_clear_of_home(tag, land.doorstep()) }

  start = lap * belt.length
  land.blocks
    .filter(block => max(block.left(), 0) / belt.length == lap)
    .filter_map(block => usual_spot(block, lap).map(spot => (spot, block.left() - start)))
    .map(((spot, left)) => dodge_home(spot, left, land.doorstep()))
}

// A tag has a radius of 6.5, and the mark runs from 430 to 479.
spec fn is_clear_of_home(tag: Point, doorstep: Int) -> Bool {
  tag.x + 7 <= 430 or tag.x - 7 >= 479 or tag.y + 7 <= doorstep - 16 or tag.y - 7 >= doorstep + 6
}

// On level ground, each lap's number has its own place, so that the laps' numbers stand in a row.
fn usual_spot(block: Block, lap: Int) -> Point? {
  start = lap * belt.length
  (left, right) = (max(block.left() - start, 0), min(block.right() - start, belt.length))
  if block.material is :doorway | :crag {
    return Point { x: (left + right) / 2, y: block.bottom + 12 }
  }

  x = left + 12 + 15 * lap
  if block.material != :ground or block.top.rise() != 0 or x + room >= right { return none }
  Point { x, y: block.top.left.y - 10 }
}

// A tag that would touch the mark slides back along its block, which begins at `left`. If the block
// is too short for that, it goes under the mark, or over one that's too near the floor.
fn dodge_home(spot: Point, left: Int, doorstep: Int) -> Point {
  claim is_clear_of_home(result, doorstep)

  before = belt.length - landscape.garden - room
  (under, over) = (doorstep - name_depth - room, doorstep + walker.highest_step + room)
  if spot.x <= before or not (under < spot.y < over) { return spot }
  if left + room <= before { return Point { ..spot, x: before } }
  Point { ..spot, y: if under >= room { under } else { over } }
}
