// Finds what a pointer is on. It can be on any copy of a stroke, and finds the stroke itself.
import ./belt { Belt, copy_near }
import ./line { Point }

// Positions in the belt's list of strokes, and in that stroke's list of points or of lines.
// `pointer` is the copy of the pointer that `distance` was measured from.
pub data Pick { stroke: Int, part: Int, pointer: Point, distance: F64 }

fn closest(picks: [Pick], reach: F64) -> Pick? {
  picks.filter(pick => pick.distance <= reach).min_by(pick => pick.distance)
}

pub fn knot_at(inked: Belt, pointer: Point, reach: F64) -> Pick? {
  var picks = List<Pick>()
  for stroke, drawn in inked.strokes {
    for part, knot in drawn.points {
      near = copy_near(pointer, knot.x)
      picks.push(Pick { stroke, part, pointer: near, distance: knot.distance_to(near) })
    }
  }

  closest(picks, reach)
}

pub fn line_at(inked: Belt, pointer: Point, reach: F64) -> Pick? {
  var picks = List<Pick>()
  for stroke, drawn in inked.strokes {
    for part, line in drawn.lines() {
      // The copy that's nearest to a long line's middle may not be the nearest to its ends.
      central = copy_near(pointer, line.middle().x)
      for shift in [0, -belt.length, belt.length] {
        near = central.moved(shift, 0)
        picks.push(Pick { stroke, part, pointer: near, distance: line.distance_to(near) })
      }
    }
  }

  closest(picks, reach)
}

const pull = 5.0

// Moves a point onto the nearest copy of a magnet, if one is close.
pub fn snapped(point: Point, magnets: [Point]) -> Point {
  magnets
      .map(magnet => copy_near(magnet, point.x))
      .filter(magnet => magnet.distance_to(point) <= pull)
      .min_by(magnet => magnet.distance_to(point))
    else point
}
